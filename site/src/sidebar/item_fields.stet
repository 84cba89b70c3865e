// The fields that a job's card and a closure's both have.
import ../editing
import ../planner
import ../rules/moves { Item }
import ../rules/work { Week, Weeks }
import ../words

// A name that's left blank goes back to what it was. A stock name is only a placeholder, so that
// there's nothing to erase before typing.
pub view NameField(name: Text, on.rename: Text) {
  is_stock = name == editing.new_job_name or name == editing.new_closure_name
  text = if is_stock { "" } else { name }

  <label class="whole-row">
    "Name"
    <input
      id="item-name"
      placeholder={name}
      value={text}
      data-saved={text}
      on.change={if not value.is_blank() { on.rename(value.trim()) }}
    />
  </label>
}

pub view WeeksField(label: Str, weeks: Weeks, on.enter: Weeks) {
  <label>
    {label}
    <input type="number" min="1" value={weeks} data-saved="{weeks}" on.change={on.enter(value)}/>
  </label>
}

// Offers each Monday on which the item could start.
pub view StartField(item: Item, on.pick: Week) {
  live room = item.room(planner.calendar.weeks())
  live start: Week = item.span().from

  <label>
    "Starts"
    <select value={@start} disabled={item.is_pinned()} on.change={on.pick(value)}>
      for week in @room.from..=@room.to - item.span().weeks() {
        <option value="{week}">{words.monday(planner.calendar, week)}</option>
      }
    </select>
  </label>
}
