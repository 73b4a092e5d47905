// A trade's terms in words, from one household's point of view.
import icons { Icon }
import ../../share/terms { Side, Terms }
import ../../share/tower { Unit }
import ../../share/week { Hour, describe }

pub table Part   | label: Str          | tone: Literal {
  our_quiet      | "Quiet you get"     | "tone-quiet"
  our_practice   | "Practice you get"  | "tone-practice"
  their_quiet    | "Quiet you give"    | "tone-hush"
  their_practice | "Practice you give" | "tone-their-noise"
}

pub fn Part.hours(self, terms: Terms, our_side: Side) -> Set<Hour> {
  match self {
    :our_quiet => terms.share(our_side).quiet
    :our_practice => terms.share(our_side).practice
    :their_quiet => terms.share(our_side.other()).quiet
    :their_practice => terms.share(our_side.other()).practice
  }
}

pub fn Part.caption(self, neighbor: Unit) -> Text {
  match self {
    :our_quiet => "{neighbor} keeps quiet for you"
    :our_practice => "You can make noise, and {neighbor} won't mind"
    :their_quiet => "You keep quiet for {neighbor}"
    :their_practice => "{neighbor} can make noise"
  }
}

pub view PartIcon(part: Part) {
  match part {
    :our_quiet => <Icon name={icons.moon}/>
    :their_quiet => <Icon name={icons.feather}/>
    :our_practice | :their_practice => <Icon name={icons.music}/>
  }
}

pub view TradeSummary(terms: Terms, our_side: Side, neighbor: Unit) {
  <div class="trade">
    <div class="gets">
      <h4>"You get {terms.share(our_side).size().with_noun("hour", "hours")}"</h4>
      for part in [Part.our_quiet, Part.our_practice] {
        <PartLine part={part} hours={part.hours(terms, our_side)} neighbor={neighbor}/>
      }
    </div>
    <div class="gives">
      <h4>"You give {terms.share(our_side.other()).size().with_noun("hour", "hours")}"</h4>
      for part in [Part.their_quiet, Part.their_practice] {
        <PartLine part={part} hours={part.hours(terms, our_side)} neighbor={neighbor}/>
      }
    </div>
  </div>
}

view PartLine(part: Part, hours: Set<Hour>, neighbor: Unit) {
  if not hours.is_empty() {
    <div class="part {part.tone}">
      <span class="swatch"><PartIcon part={part}/></span>
      <div>
        for line in describe(hours) { <p><b>{line}</b></p> }
        <p class="caption">{part.caption(neighbor)}</p>
      </div>
    </div>
  }
}
