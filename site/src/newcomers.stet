// What a household's members see of the people who are waiting to join it.
import icons { Icon }
import widgets/dialog
import ../../src/residents { Contact }

pub view Newcomers() {
  live waiting = Server.residents.newcomers()

  for newcomer in @waiting else [] key newcomer.contact.id {
    <Knock person={newcomer.contact} is_let_in={newcomer.is_let_in}/>
  }
}

view Knock(person: Contact, is_let_in: Bool) {
  <div class="card row knock">
    <Icon name={icons.door_open}/>
    <p>
      if is_let_in {
        <b>"Waiting for {person.name} ({person.email}) to answer. "</b>
        "You've let them in, and they'll join once they say that they live with you."
      } else {
        <b>"Does {person.name} ({person.email}) live with you? "</b>
        "The office has assigned them to your unit. If you let them in, they're shown your names and email addresses. If they then say yes too, they can see your agreements and answer for you."
      }
    </p>
    <button
      aria-label={
        if is_let_in { "Turn {person.name} away" } else { "{person.name} doesn't live here" }
      }
      on.click={
        if await dialog.confirm("Turn {person.name} away?", accept: "Turn away") {
          await Server.residents.turn_away(person.id)
        }
      }
    >
      if is_let_in { "Turn them away" } else { "No" }
    </button>
    if not is_let_in {
      <button aria-label="Let {person.name} in" on.click={await Server.residents.let_in(person.id)}>
        "Yes, let them in"
      </button>
    }
  </div>
}
