// Where an intermediary sets up a connection.
import router
import widgets/toasts
import ../../src/caseload
import ../../src/introductions
import ./case_parts { RelationshipField }
import ./layout { Field, Shell }

const relationships: [Str] = [
  "Birth mother", "Birth father", "Sister", "Brother", "Half-sister", "Half-brother", "Grandmother",
  "Grandfather", "Aunt", "Uncle", "Cousin",
]

// `beside` is another connection of the same adoptee's. Filling them in from it saves a mistyped
// address, which would invite a stranger.
view IntroductionScreen(beside: Text? = none) at "/introduce" in Shell {
  live cases = await Server.caseload.list()
  live known = @cases.first_where(it => it.id == beside)?.adoptee

  <title>"Set up a connection"</title>
  <hgroup>
    <h1>"Set up a connection"</h1>
    <p>"Each relative has a connection of their own with the adoptee, and sees no other."</p>
  </hgroup>

  // allow(unchecked-edit): This only adds a connection, and changes nothing in the one beside it.
  <form
    class="introduction"
    on.submit={
      id = await Server.introductions.set_up(form)
      toasts.show("The connection is set up.", kind: :success)
      router.push("/caseload/{id}")
    }
  >
    <div class="columns">
      <div class="card stack">
        <h2>"The adoptee"</h2>
        <Field
          label="Adoptee's name"
          name="adoptee.name"
          value={@known?.name else ""}
          required
          autocomplete="off"
        />
        <Field
          label="Adoptee's email"
          name="adoptee.email"
          value={@known?.email else ""}
          type="email"
          required
          autocomplete="off"
        />
      </div>
      <div class="card stack">
        <h2>"The birth relative"</h2>
        <Field label="Relative's name" name="relative.name" required autocomplete="off"/>
        <Field
          label="Relative's email"
          name="relative.email"
          type="email"
          required
          autocomplete="off"
        />
        <RelationshipField name="relationship" list="relationships" autocomplete="off"/>
        <datalist id="relationships">
          for relationship in relationships { <option value={relationship}></option> }
        </datalist>
      </div>
    </div>
    <p class="muted">
      "Each sees the name that you give for the other, so a first name is often enough. Neither sees the other's address. Anyone who has no account is emailed an invitation."
    </p>
    <footer>
      <button type="button" on.click={router.push("/caseload")}>"Cancel"</button>
      <button class="primary">"Set up the connection"</button>
    </footer>
  </form>
}
