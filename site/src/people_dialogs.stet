// The two forms that open over the admin's list of accounts.
import widgets/dialog
import widgets/toasts
import ../../src/people { Person }
import ./layout { Field }

pub view InviteDialog(on.close) {
  <dialog.Dialog aria-label="Invite a colleague" on.close={on.close()}>
    <form
      on.submit={
        await Server.people.invite(form)
        toasts.show("An invitation is on its way.", kind: :success)
        on.close()
      }
    >
      <h2>"Invite a colleague"</h2>
      <Field label="Their name" name="name" required autocomplete="off"/>
      <Field label="Their email" name="email" type="email" required autocomplete="off"/>
      <label>
        "Their role"
        <select name="role">
          <option value="intermediary">"Intermediary"</option>
          <option value="admin">"Admin"</option>
        </select>
      </label>
      <p class="muted">"An admin can demote or disable any other admin, including you."</p>
      <footer>
        <button type="button" on.click={on.close()}>"Cancel"</button>
        <button class="primary">"Invite"</button>
      </footer>
    </form>
  </dialog.Dialog>
}

pub view HandOverDialog(leaver: Person, everyone: List<Person>, on.close) {
  live colleagues = everyone.filter(it => {
    it.role is not :member and not (it.is_disabled or it.is_invited) and it.id != leaver.id
  })

  <dialog.Dialog aria-label="Hand over connections" on.close={on.close()}>
    <form
      on.submit={
        await Server.people.hand_over(leaver.id, form)
        toasts.show("The connections have been handed over.", kind: :success)
        on.close()
      }
    >
      <hgroup>
        <h2>"Hand over {leaver.name}'s connections"</h2>
        <p>"All of them move. The people in them will see their new intermediary's name."</p>
      </hgroup>
      <label>
        "New intermediary"
        <select name="to_id" required>
          <option value="">"Choose a colleague"</option>
          for colleague in @colleagues { <option value={colleague.id}>{colleague.name}</option> }
        </select>
      </label>
      <footer>
        <button type="button" on.click={on.close()}>"Cancel"</button>
        <button class="primary">"Hand over"</button>
      </footer>
    </form>
  </dialog.Dialog>
}
