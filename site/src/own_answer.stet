// A person's own answer, with the buttons that change it.
import icons { Icon }
import locale
import widgets/toasts
import ../../src/check_ins
import ../../src/connections { MyAnswer, MyConnection }
import ./wording

pub view OwnAnswer(connection: MyConnection) {
  live answer = connection.my_answer
  live can_step_back =
    @answer is some(given) and given.freshness is not :lapsed and given.choice.level is not :quiet

  <div class="card stack own-answer">
    <hgroup>
      <h2>"Your answer"</h2>
      <p class="private">
        <Icon name={icons.lock}/>"{connection.their_name} sees only the gentler of your choices"
      </p>
    </hgroup>
    if @answer is some(answer) {
      <AnswerDetails answer={answer} them={connection.their_name}/>
    } else {
      <p>"You haven't checked in yet. Until you do, your answer counts as quiet."</p>
    }
    <div class="row">
      <a class="button primary" href="/connections/{connection.id}/check-in">"Check in"</a>
      if @can_step_back {
        <button
          aria-describedby="step-back-notice"
          on.click={
            await Server.check_ins.step_back(connection.id)
            toasts.show("You've stepped back to quiet. Take all the time you need.")
          }
        >
          "Step back to quiet"
        </button>
      }
    </div>
    if @can_step_back {
      <small id="step-back-notice" class="muted">
        {wording.email_notice("stepping back", connection.their_name)}
      </small>
    }
  </div>
}

view AnswerDetails(answer: MyAnswer, them: Str) {
  live has_lapsed = answer.freshness is :lapsed

  match answer.freshness {
    :current => {}
    :due => <p class="alert">"It's time to check in again, if you'd like to."</p>
    :lapsed => <p class="alert warning">
      "Your answer has lapsed, so it counts as quiet. {them} isn't told that it lapsed."
    </p>
  }
  <dl class="facts">
    <dt>
      if @has_lapsed { "You last chose" } else { "You'd welcome" }
    </dt>
    <dd>{wording.title(answer.choice.level)}</dd>
    <dt>
      if @has_lapsed { "Lapsed on" } else { "Holds until" }
    </dt>
    <dd>{locale.moment_date(answer.lapses_at, :long)}</dd>
    if not answer.choice.reassurance.is_empty() {
      <dt>"{them} can read"</dt>
      <dd>"“{answer.choice.reassurance}”"</dd>
    }
  </dl>
}
