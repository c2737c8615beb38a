// Who has entered a tournament, which is no secret.
import avatar { Avatar }
import icons { Icon }
import ../../src/entries { Entrant }
import ../../src/tournaments { Overview }

pub view Entrants(entrants: List<Entrant>) {
  <section>
    <h2>"Who's in ({entrants.size})"</h2>
    if entrants.is_empty() {
      <p class="empty">"Nobody has entered yet. It takes two to play."</p>
    }
    <ul class="entrants">
      for i, entrant in entrants key i {
        <li>
          <Avatar name={entrant.name}/>
          <span class="name">{entrant.name}</span>
          if entrant.is_me {
            <span class="badge primary">"You"</span>
          } else {
            <Icon name={icons.eye_off} class="muted"/>
          }
        </li>
      }
    </ul>
  </section>
}

pub view EnteredBadge(shown: Overview) {
  if shown.has_entered {
    <span class="badge success"><Icon name={icons.check}/>"You've entered"</span>
  } else if shown.closed_at is none {
    <span class="badge primary">"You haven't entered yet"</span>
  } else {
    <span class="badge">"You didn't enter"</span>
  }
}
