// The plan as tables, beneath the timeline.
import widgets/tabs
import ./gaps { GapTable }
import ./jobs { JobTable }
import ./rentals { RentalTable }

table Sheet | label: Str {
  gaps      | "Idle gaps"
  rentals   | "Rentals"
  jobs      | "Jobs"
}

pub view Ledger() {
  var open = Sheet.gaps

  <section class="panel ledger" aria-label="Tables">
    <tabs.Tabs
      id="ledger"
      aria-label="Tables"
      items={Sheet.all}
      selected={@open}
      on.select={@open = value}
    >
      view label(sheet) { {sheet.label} }
    </tabs.Tabs>
    <tabs.Panel id="ledger">
      match @open {
        :gaps => <GapTable/>
        :rentals => <RentalTable/>
        :jobs => <JobTable/>
      }
    </tabs.Panel>
  </section>
}
