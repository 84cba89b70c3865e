// A closure's card. Each field is saved as soon as it's changed.
import ../editing
import ../rules/building { Bay, all_levels }
import ../rules/moves { Item }
import ../rules/work { Closure }
import ./card { Card }
import ./item_fields { NameField, StartField, WeeksField }

pub view ClosureCard(closure: Closure) {
  live item = Item.closure(closure)

  fn save(changed: Closure) { editing.save(:closure(changed)) }

  <Card title="Keep clear" item={@item}>
    <div class="fields">
      <NameField name={closure.name} on.rename={save(Closure { ..closure, name: value })}/>
      <StartField item={@item} on.pick={save(Closure { ..closure, start: value })}/>
      <WeeksField
        label="Weeks clear"
        weeks={closure.weeks}
        on.enter={save(Closure { ..closure, weeks: value })}
      />
    </div>
    <fieldset class="fields">
      <legend>"Bays that must be clear"</legend>
      <Ticks
        all={Bay.all.list()}
        ticked={closure.bays}
        on.tick={save(Closure { ..closure, bays: value })}
      >
        view label(bay) { {bay.label} }
      </Ticks>
    </fieldset>
    <fieldset class="fields levels">
      <legend>"Levels that must be clear"</legend>
      <Ticks
        all={all_levels}
        ticked={closure.levels}
        on.tick={save(Closure { ..closure, levels: value })}
      >
        view label(level) { "Level {level}" }
      </Ticks>
    </fieldset>
  </Card>
}

// The last tick can't be removed, since a closure needs a bay to be drawn in and a level to clear.
view Ticks<T: Equal + Copy + Owned>(
  all: List<T>,
  ticked: List<T>,
  label: view(T),
  on.tick: List<T>,
) {
  fn set(option: T, is_ticked: Bool) {
    on.tick(all.filter(other => if other == option { is_ticked } else { ticked.has(other) }))
  }

  for i, option in all key i {
    <label>
      <input
        type="checkbox"
        checked={ticked.has(option)}
        disabled={ticked.all(other => other == option)}
        on.change={set(option, checked)}
      />
      label(option)
    </label>
  }
}
