// Runs the sweep. Several tasks survey slices, and mail their findings to one task that merges
// them.
import cores
import tasks
import server/mailbox
import ./arm { Arm }
import ./grid { Grid }
import ./kinematics { Kinematics }
import ./lattice { Count }
import ./merge { Merger, SingularMap }
import ./slices { Slicing }
import ./survey { Findings }
import ./verdict { Threshold }

pub data Settings {
  threshold: Threshold,
  task_count: Count,

  // The default is some milliseconds of work, beside which a message costs little.
  cells_per_slice: Count = 16_384,
}

// The sweep was canceled before every slice was merged.
pub data Interrupted {}

data Delivery { slice_number: Int, findings: Findings }
data Receipt {}

shared port Collector = mailbox.Mailbox<Delivery, Receipt>

pub fn run(arm: Arm, grid: Grid, settings: Settings) -> SingularMap {
  slicing = Slicing { cell_count: grid.cells.size(), cells_per_slice: settings.cells_per_slice }
  with Collector = mailbox.new() {
    (map, _) = tasks.all(() => collect(slicing), () => survey_slices(arm, grid, slicing, settings))
    map
  }
}

// The owner of the map. No other task can reach it.
fn collect(slicing: Slicing) -> SingularMap {
  var merger = Merger(slicing)
  for _ in 0..slicing.slice_count() {
    (ticket, delivery) = mailbox.receive(Collector) else fail Interrupted {}
    merger.add(delivery.slice_number, delivery.findings)
    Collector.reply(ticket, Receipt {})
  }

  merger.finish() else panic("as many different slices arrived as there are")
}

fn survey_slices(arm: Arm, grid: Grid, slicing: Slicing, settings: Settings) {
  kinematics = Kinematics(arm)
  tasks.each_index(slicing.slice_count(), max_tasks: settings.task_count, slice_number => {
    slice = slicing.slice(slice_number)

    // Tasks share one core, so each hands its arithmetic to a thread.
    findings = cores.compute(() => survey.survey(kinematics, grid, settings.threshold, slice))
      else fail Interrupted {}

    // A call fails only if this task or the collector has been canceled.
    _ = mailbox.call(Collector, Delivery { slice_number, findings }) catch _ { fail Interrupted {} }
  })
}
