// The check-in form.
import editing { Draft }
import router
import unicode
import widgets/toasts
import ../../share/levels { Interval, Level, max_reassurance }
import ../../src/check_ins { Choice }
import ../../src/connections
import ./layout { Shell, WordsBox }
import ./pace_parts { LevelIcon }
import ./wording

view CheckInScreen(id: Text) at "/connections/{id}/check-in" in Shell {
  live connection = await Server.connections.one(id)
  live latest = await Server.check_ins.latest(id)
  var draft = Draft.of(@latest)

  <title>"Check in"</title>
  <form
    class="check-in"
    edits={edit @draft}
    key={id}
    on.submit={
      await Server.check_ins.check_in(id, form)
      toasts.show("Thank you. Your answer is saved.", kind: :success)
      router.push("/connections/{id}")
    }
  >
    <hgroup>
      <h1>"Check in"</h1>
      <p>"This is only for now. You can change it at any time."</p>
    </hgroup>
    <LevelField draft={edit @draft} them={@connection.their_name}/>
    <IntervalField draft={edit @draft}/>
    <ReassuranceField draft={edit @draft} them={@connection.their_name}/>
    <footer>
      <button type="button" on.click={router.push("/connections/{id}")}>"Cancel"</button>
      <button class="primary">"Save my answer"</button>
    </footer>
  </form>
}

view LevelField(edit draft: Draft<Choice>, them: Str) {
  <fieldset>
    <legend>"What would you welcome with {them}?"</legend>
    <p class="muted">
      "You'll both see the gentler of your two choices, straight away. So choose only what you'd truly welcome today. If it's more than {them} chose, they won't be shown that."
    </p>
    <div class="level-options">
      for level in Level.all {
        <label>
          <input
            type="radio"
            name="level"
            aria-label={wording.title(level)}
            value={level}
            checked={edit @draft.level}
          />
          <span class="stone"><LevelIcon level={level}/></span>
          <strong>{wording.title(level)}</strong>
          <small>{wording.offer(level)}</small>
        </label>
      }
    </div>
    <p class="muted">{wording.email_notice("your choice, or letting it lapse,", them)}</p>
  </fieldset>
}

view IntervalField(edit draft: Draft<Choice>) {
  <fieldset>
    <legend>"How long until we ask you again?"</legend>
    <p class="muted">
      "We'll ask two days before the time is up. Once it is, your answer counts as quiet until you give another."
    </p>
    <div class="interval-options">
      for interval in Interval.all {
        <label>
          <input type="radio" name="ask_again" value={interval} checked={edit @draft.ask_again}/>
          {wording.interval_title(interval)}
        </label>
      }
    </div>
  </fieldset>
}

view ReassuranceField(edit draft: Draft<Choice>, them: Str) {
  live length = @draft.reassurance.text().char_count()

  // This enters the text as typing would, since it may now be too long to be a Reassurance.
  fn suggest(phrase: Str) {
    suggested = with_phrase(@draft.reassurance.text(), phrase)
    editing.enter(edit @draft.reassurance, suggested)
  }

  <fieldset>
    <legend>"Would you like to leave a reassurance?"</legend>
    <p class="muted">
      "{them} can read it at any level, even quiet, until you change it. Please don't use it to ask for more."
    </p>
    <div><WordsBox aria-label="Reassurance" value={edit @draft.reassurance}/></div>
    <small class="muted length" class.danger={@length > max_reassurance}>
      "{@length} of {max_reassurance} characters"
    </small>
    <div class="row suggestions">
      for phrase in wording.reassurances {
        <button type="button" class="small" on.click={suggest(phrase)}>{phrase}</button>
      }
    </div>
  </fieldset>
}

// A phrase takes the place of another, but never of someone's own words.
fn with_phrase(typed: Str, phrase: Str) -> Text {
  words = unicode.trim(typed)
  if words.is_empty() or wording.reassurances.has(words) { return phrase }
  (kept, _) = unicode.split_suffix_where(typed, char => char.is_space())
  "{kept} {phrase}"
}
