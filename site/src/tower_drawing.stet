// The tower as it's seen from outside, with a lit window for each household.
import ../../share/tower { Unit }
import ../../src/office { Directory, Occupant }

pub view TowerDrawing(directory: Directory, on.open: Unit) {
  <div class="facade">
    for floor in reverse 1..=directory.tower.floors {
      <div class="floor">
        for line in 1..=directory.tower.units_per_floor {
          unit = Unit.of(floor * 100 + line) else continue
          <UnitWindow
            unit={unit}
            occupants={directory.occupants.filter(person => person.unit == unit)}
            on.click={on.open(unit)}
          />
        }
      </div>
    }
  </div>
}

view UnitWindow(unit: Unit, occupants: List<Occupant>, ...button) {
  live members = occupants.filter(person => person.standing is :settled)
  live names = @members.map(person => person.name).join(", ")

  <button
    class="plain window"
    class.lit={not @members.is_empty()}
    aria-label="Unit {unit}, {if @members.is_empty() { "empty" } else { @names }}"
    ...
  >
    <b>"{unit}"</b>
    <span>{@names}</span>
    if occupants.size > @members.size { <i>"+{occupants.size - @members.size}"</i> }
  </button>
}
