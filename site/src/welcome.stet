// What someone sees until they're part of a household, and how each answers the other.
import calls
import icons { Icon }
import widgets/dialog
import ../../share/tower { Unit }
import ../../src/residents { Contact, Hosts, Me }
import ./layout { Field }

pub view Welcome(me: Me) {
  <div class="card stack welcome">
    <h1>"Welcome, {me.name}"</h1>
    if me.is_manager {
      <p>
        "You manage {me.tower_name}. Set it up, and assign residents to their units, in the office."
      </p>
      <a class="button primary" href="/office">"Go to the office"</a>
    }
    match (me.unit, me.standing) {
      (some(unit), some(:assigned)) => <p class="alert" role="status">
        "The office has assigned you to {unit}. Someone who already lives there now has to let you in."
      </p>
      (some(unit), some(:let_in)) => <HostsQuestion unit={unit}/>
      (some(unit), _) => <p class="alert" role="status">
        "You've told the office that you live in {unit}. You'll meet your neighbors here once a manager confirms it."
      </p>
      (none, some(:sent_back)) => <p class="alert" role="status">
        "You're waiting for the office to assign you a unit. You can tell them which one you live in."
      </p>
      else => <p>
        if me.is_manager {
          "If you live here too, say where."
        } else {
          "Which unit of {me.tower_name} do you live in? A manager will confirm it."
        }
      </p>
    }
    <form on.submit={await Server.residents.ask_for(form)}>
      <Field
        label={if me.unit is none { "Your unit" } else { "Is it another unit?" }}
        name="unit"
        inputmode="numeric"
        placeholder={if me.standing != :sent_back { "Such as 1203" }}
        required
      />
      <button class.primary={me.unit is none and not me.is_manager}>"Tell the office"</button>
    </form>
  </div>
}

// Asks a newcomer about the household that has let them in.
view HostsQuestion(unit: Unit) {
  live hosts = Server.residents.hosts(unit)

  if @hosts is some(hosts) { <HostsAnswer hosts={hosts}/> }
}

view HostsAnswer(hosts: Hosts) {
  live decision = calls.deciding_on(hosts.roster)

  <div class="stack hosts">
    <h2>"Do you live with these people?"</h2>
    <ul class="list">
      for member in hosts.members {
        <li><div>{member.name}<small>{member.email}</small></div></li>
      }
    </ul>
    <p>
      "They're the household in {hosts.roster.unit}, and have let you in. If you say yes, these people will see your agreements and can answer for you."
    </p>
    <div class="row">
      <button on.click={await Server.residents.say_no(hosts.roster.unit)}>"No, I don't"</button>
      <button on.click={await Server.residents.say_yes(@decision.seen)}>
        "Yes, I live with them"
      </button>
    </div>
  </div>
}

pub view Newcomers() {
  live waiting = Server.residents.newcomers()

  for newcomer in @waiting else [] key newcomer.contact.id {
    <Knock person={newcomer.contact} is_let_in={newcomer.is_let_in}/>
  }
}

view Knock(person: Contact, is_let_in: Bool) {
  <div class="card row knock">
    <Icon name={icons.door_open}/>
    <p>
      if is_let_in {
        <b>"Waiting for {person.name} ({person.email}) to answer. "</b>
        "You've let them in, and they'll join once they say that they live with you."
      } else {
        <b>"Does {person.name} ({person.email}) live with you? "</b>
        "The office has assigned them to your unit. If you let them in, they're shown your names and email addresses. If they then say yes too, they can see your agreements and answer for you."
      }
    </p>
    <button
      aria-label={
        if is_let_in { "Turn {person.name} away" } else { "{person.name} doesn't live here" }
      }
      on.click={
        if await dialog.confirm("Turn {person.name} away?", accept: "Turn away") {
          await Server.residents.turn_away(person.id)
        }
      }
    >
      if is_let_in { "Turn them away" } else { "No" }
    </button>
    if not is_let_in {
      <button aria-label="Let {person.name} in" on.click={await Server.residents.let_in(person.id)}>
        "Yes, let them in"
      </button>
    }
  </div>
}
