// The pieces that an intermediary's screens share.
import calls
import locale
import widgets/toasts
import ../../src/caseload { CasePerson, Concern, Standing }
import ./layout { Field }

fn day(at: Moment) -> Text { locale.moment_date(at) }

pub fn standing_text(standing: Standing) -> Text {
  match standing {
    :not_yet_asked => "Not asked yet"
    :invited(since) => "Invited {day(since)}"
    :no_answer(_) => "No answer yet"
    :answered(until) => "Answered until {day(until)}"
    :lapsed(since) => "Lapsed {day(since)}"
    :disabled(_) => "Account disabled"
    :left(since) => "Left {day(since)}"
    :closed => "Closed"
  }
}

pub view StandingText(standing: Standing) {
  <span
    class="status"
    class.success={standing is :answered(_)}
    class.warning={standing is :lapsed(_) | :disabled(_) | :left(_)}
  >
    {standing_text(standing)}
  </span>
}

pub fn concern_text(concern: Concern) -> Text {
  match concern.reason {
    :asked_to_talk => "They asked to talk with you on {day(concern.since)}."
    :left =>
      "On {day(concern.since)} they chose not to go any further. The other person hasn't been told."
    :disabled => "Their account is disabled. The other person hasn't been told."
    :lapsed => "Their answer lapsed on {day(concern.since)}."
    :no_first_answer => "They have no answer, and have had over two weeks to give one."
    :invitation_unanswered => "They haven't replied to their invitation in over two weeks."
  }
}

pub view TalkedButton(case_id: Text, person: CasePerson) {
  live decision = calls.deciding_on(person.concerns)

  <button
    aria-label="We've talked: {person.name}"
    on.click={
      await Server.caseload.note_conversation(case_id, person.side, @decision.seen)
      toasts.show("Your conversation is noted.", kind: :success)
    }
  >
    "We've talked"
  </button>
}

pub view RelationshipField(...input) {
  <div>
    <Field label="Relationship" required aria-describedby="relationship-hint" .../>
    <small id="relationship-hint" class="muted">
      "The adoptee sees this, but the relative doesn't."
    </small>
  </div>
}
