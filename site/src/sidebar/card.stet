// The frame round whatever is selected: a job, a closure or a gap.
import icons { Icon }
import ../editing
import ../rules/moves { Item }

pub view Card(title: Str, item: Item? = none, children: view()) {
  <section class="panel editor" aria-label="Selection">
    <header>
      <h2>{title}</h2>
      if item is some(deletable) {
        <button
          class="ghost icon small"
          aria-label="Delete"
          data-tip="Delete"
          on.click={editing.delete(deletable)}
        >
          <Icon name={icons.trash_2}/>
        </button>
      }
      <button class="ghost icon small" aria-label="Close" on.click={editing.close()}>
        <Icon name={icons.x}/>
      </button>
    </header>
    children()
  </section>
}
