// The forms for a job and for a closure. Each field is saved as soon as it's changed.
import icons { Icon }
import widgets/toasts
import ../editing
import ../planner
import ../rules/building { Bay, Level }
import ../rules/moves { Item }
import ../rules/plan { DoesNotFit, IsPinned }
import ../rules/work { Closure, Job, Trade, Week, Weeks }
import ../words
import ./findings { Problems }
import ./suggestions { Suggestions }
import ./waits { WaitsField }

pub view JobEditor(job: Job) {
  // The job as its last change of bay left it, and the height that it had been given.
  var last_move: (Job, Level)? = none

  fn save(changed: Job) {
    @last_move = none
    try_to_save(:job(changed))
  }

  // The arrow keys stop at every bay on the way, and a low one mustn't bring the job down for good.
  fn move_to(bay: Bay) {
    height = if @last_move is some((left, given)) and left == job { given } else { job.level }
    moved = Job { ..job, bay, level: min(height, bay.levels) }
    save(moved)
    @last_move = (moved, height)
  }

  <Card title="Job" item={Item.job(job)}>
    <div class="fields">
      <NameField name={job.name} on.rename={save(Job { ..job, name: value })}/>
      <label>
        "Trade"
        <select value={job.trade} on.change={save(Job { ..job, trade: value })}>
          for trade in Trade.all { <option value={trade.name}>{trade.label}</option> }
        </select>
      </label>
      <StartField item={:job(job)} on.pick={save(Job { ..job, start: value })}/>
      <label>
        "Bay"
        <select value={job.bay} on.change={move_to(value)}>
          for bay in Bay.all { <option value={bay.name}>{bay.label}</option> }
        </select>
      </label>
      <label>
        "Height"
        <select value={job.level} on.change={save(Job { ..job, level: value })}>
          for level in 1..=job.bay.levels {
            <option value="{level}">"{level * building.meters_a_level} m, level {level}"</option>
          }
        </select>
      </label>
      <WeeksField
        label="Weeks of work"
        weeks={job.weeks}
        on.enter={save(Job { ..job, weeks: value })}
      />
      if job.trade.uses_mortar {
        <WeeksField
          label="Weeks to cure"
          weeks={job.cure_weeks}
          on.enter={save(Job { ..job, cure_weeks: value })}
        />
      }
      <label class="whole-row">
        <input
          type="checkbox"
          checked={job.is_pinned}
          on.change={save(Job { ..job, is_pinned: checked })}
        />
        "Pin its start"
      </label>
      <WaitsField job={job}/>
    </div>
    <p class="remark ending">
      "Work ends on {words.sunday(planner.calendar, job.work().to - 1)}"
      if job.trade.uses_mortar {
        ", and curing on {words.sunday(planner.calendar, job.stay().to - 1)}"
      }
      "."
    </p>
    <Problems job={job}/>
    <Suggestions/>
  </Card>
}

pub view ClosureEditor(closure: Closure) {
  live item = Item.closure(closure)

  fn save(changed: Closure) { try_to_save(:closure(changed)) }

  fn set_closed(bay: Bay, is_closed: Bool) {
    bays = Bay.all.filter(other => if other == bay { is_closed } else { closure.bays.has(other) })
    save(Closure { ..closure, bays })
  }

  fn set_ticked(level: Level, is_ticked: Bool) {
    levels = building.all_levels.filter(other => if other == level {
      is_ticked
    } else {
      closure.levels.has(other)
    })

    save(Closure { ..closure, levels })
  }

  <Card title="Keep clear" item={@item}>
    <div class="fields">
      <NameField name={closure.name} on.rename={save(Closure { ..closure, name: value })}/>
      <StartField item={@item} on.pick={save(Closure { ..closure, start: value })}/>
      <WeeksField
        label="Weeks clear"
        weeks={closure.weeks}
        on.enter={save(Closure { ..closure, weeks: value })}
      />
    </div>
    <fieldset class="fields">
      <legend>"Bays that must be clear"</legend>
      for bay in Bay.all {
        <label>
          // A closure with no bay wouldn't be drawn anywhere, and so couldn't be found again.
          <input
            type="checkbox"
            checked={closure.bays.has(bay)}
            disabled={closure.bays.all(other => other == bay)}
            on.change={set_closed(bay, checked)}
          />
          {bay.label}
        </label>
      }
    </fieldset>
    <fieldset class="fields levels">
      <legend>"Levels that must be clear"</legend>
      for level in building.all_levels {
        <label>
          <input
            type="checkbox"
            checked={closure.levels.has(level)}
            disabled={closure.levels.all(other => other == level)}
            on.change={set_ticked(level, checked)}
          />
          "Level {level}"
        </label>
      }
    </fieldset>
  </Card>
}

// A refusal is a toast, since the click that saves a field may also close its editor.
fn try_to_save(item: Item) {
  _ = planner.put(item) catch refusal {
    reason = match refusal {
      DoesNotFit(_) => "would run past the end of the plan"
      IsPinned(_) => "is pinned"
    }

    toasts.show("“{item.name()}” {reason}, so it wasn't changed.", kind: :error)
  }
}

pub view Card(title: Str, item: Item? = none, children: view()) {
  <section class="panel editor" aria-label="Selection">
    <header>
      <h2>{title}</h2>
      if item is some(deletable) {
        <button
          class="ghost icon small"
          aria-label="Delete"
          data-tip="Delete"
          on.click={editing.delete(deletable)}
        >
          <Icon name={icons.trash_2}/>
        </button>
      }
      <button class="ghost icon small" aria-label="Close" on.click={editing.close()}>
        <Icon name={icons.x}/>
      </button>
    </header>
    children()
  </section>
}

// A name that's left blank goes back to what it was. A stock name is only a placeholder, so that
// there's nothing to erase before typing.
view NameField(name: Text, on.rename: Text) {
  is_stock = name == editing.new_job_name or name == editing.new_closure_name
  text = if is_stock { "" } else { name }

  <label class="whole-row">
    "Name"
    <input
      id="item-name"
      placeholder={name}
      value={text}
      data-saved={text}
      on.change={if not value.is_blank() { on.rename(value.trim()) }}
    />
  </label>
}

view WeeksField(label: Str, weeks: Weeks, on.enter: Weeks) {
  <label>
    {label}
    <input type="number" min="1" value={weeks} data-saved="{weeks}" on.change={on.enter(value)}/>
  </label>
}

// Offers each Monday on which the item could start.
view StartField(item: Item, on.pick: Week) {
  live room = item.room(planner.calendar.weeks())
  live start: Week = item.span().from

  <label>
    "Starts"
    <select value={@start} disabled={item.is_pinned()} on.change={on.pick(value)}>
      for week in @room.from..=@room.to - item.span().weeks() {
        <option value="{week}">{words.monday(planner.calendar, week)}</option>
      }
    </select>
  </label>
}
