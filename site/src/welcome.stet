// What someone sees until they're part of a household.
import calls
import ../../share/tower { Unit }
import ../../src/residents { Hosts, Me }
import ./layout { Field }

pub view Welcome(me: Me) {
  <div class="card stack welcome">
    <h1>"Welcome, {me.name}"</h1>
    if me.is_manager {
      <p>
        "You manage {me.tower_name}. Set it up, and assign residents to their units, in the office."
      </p>
      <a class="button primary" href="/office">"Go to the office"</a>
    }
    match (me.unit, me.standing) {
      (some(unit), some(:assigned)) => <p class="alert" role="status">
        "The office has assigned you to {unit}. Someone who already lives there now has to let you in."
      </p>
      (some(unit), some(:let_in)) => <HostsQuestion unit={unit}/>
      (some(unit), _) => <p class="alert" role="status">
        "You've told the office that you live in {unit}. You'll meet your neighbors here once a manager confirms it."
      </p>
      (none, some(:sent_back)) => <p class="alert" role="status">
        "You're waiting for the office to assign you a unit. You can tell them which one you live in."
      </p>
      else => <p>
        if me.is_manager {
          "If you live here too, say where."
        } else {
          "Which unit of {me.tower_name} do you live in? A manager will confirm it."
        }
      </p>
    }
    <form on.submit={await Server.residents.ask_for(form)}>
      <Field
        label={if me.unit is none { "Your unit" } else { "Is it another unit?" }}
        name="unit"
        inputmode="numeric"
        placeholder={if me.standing != :sent_back { "Such as 1203" }}
        required
      />
      <button class.primary={me.unit is none and not me.is_manager}>"Tell the office"</button>
    </form>
  </div>
}

// Asks a newcomer about the household that has let them in.
view HostsQuestion(unit: Unit) {
  live hosts = Server.residents.hosts(unit)

  if @hosts is some(hosts) { <HostsAnswer hosts={hosts}/> }
}

view HostsAnswer(hosts: Hosts) {
  live decision = calls.deciding_on(hosts.roster)

  <div class="stack hosts">
    <h2>"Do you live with these people?"</h2>
    <ul class="list">
      for member in hosts.members {
        <li><div>{member.name}<small>{member.email}</small></div></li>
      }
    </ul>
    <p>
      "They're the household in {hosts.roster.unit}, and have let you in. If you say yes, these people will see your agreements and can answer for you."
    </p>
    <div class="row">
      <button on.click={await Server.residents.say_no(hosts.roster.unit)}>"No, I don't"</button>
      <button on.click={await Server.residents.say_yes(@decision.seen)}>
        "Yes, I live with them"
      </button>
    </div>
  </div>
}
