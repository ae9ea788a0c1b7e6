// Draws the level that two people share, and a reassurance.
import icons { Icon }
import ../../share/levels { Level }
import ./wording

// Four stepping stones, lit as far as the shared level. A person's own choice isn't marked on it,
// since a gap between the two would read as a distance that the other ought to close.
pub view SteppingStones(shared: Level) {
  <ol class="stones" aria-label="Levels of contact">
    for level in Level.all {
      <li class.reached={level.is_at_most(shared)} aria-current={if level == shared { "step" }}>
        <span class="stone"><LevelIcon level={level}/></span>
        {wording.title(level)}
      </li>
    }
  </ol>
}

pub view LevelIcon(level: Level) {
  match level {
    :quiet => <Icon name={icons.moon}/>
    :letters => <Icon name={icons.mail}/>
    :calls => <Icon name={icons.phone}/>
    :meeting => <Icon name={icons.coffee}/>
  }
}

pub view Reassurance(text: Str, writer: Str) {
  if not text.is_empty() {
    <figure class="reassurance">
      <blockquote>{text}</blockquote>
      <figcaption>"From {writer}"</figcaption>
    </figure>
  }
}
