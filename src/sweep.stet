// Runs the sweep. Several tasks survey slices, and mail their findings to one task that merges
// them.
import cores
import tasks
import server/mailbox
import ./lattice { Count }
import ./merge { Merger, SingularMap }
import ./slices { Slicing }
import ./space { JointSpace }
import ./survey { Findings }

pub data Settings {
  task_count: Count,
  cells_per_slice: Count? = none,  // The default suits the grid's size.
}

// The sweep was canceled before every slice was merged.
pub data Interrupted {}

data Delivery { slice_number: Int, findings: Findings }
data Receipt {}

shared port Collector = mailbox.Mailbox<Delivery, Receipt>

pub spec fn is_map_of(map: SingularMap, space: JointSpace) -> Bool {
  map.cell_count == space.grid.cells.size() and space.lists(map.cells, 0, map.cell_count)
}

pub fn run(space: JointSpace, settings: Settings) -> SingularMap {
  // The settings aren't mentioned, and `space.there_is_one_map` shows that this fixes the result.
  claim if succeeds { is_map_of(result, space) }

  var slicing = Slicing(space.grid.cells.size())
  if settings.cells_per_slice is some(size) { slicing.cells_per_slice = size }

  with Collector = mailbox.new() {
    (map, _) =
      tasks.all(() => collect(space, slicing), () => survey_slices(space, slicing, settings))
    map
  }
}

// The owner of the map. No other task can reach it.
fn collect(space: JointSpace, slicing: Slicing) -> SingularMap {
  claim if succeeds { is_map_of(result, space) }

  var merger = Merger(space, slicing)
  for _ in 0..slicing.slice_count() {
    (ticket, delivery) = mailbox.receive(Collector) else fail Interrupted {}

    // allow(slow-guard): comparing two joint spaces loops over at most 8 joints, once a slice.
    merger.add(delivery.slice_number, delivery.findings)
    Collector.reply(ticket, Receipt {})
  }

  merger.finish() else panic("as many different slices arrived as there are")
}

// The slices are dealt out to the tasks in turn. A task for each slice would take memory for all of
// them at the start, even if only a few ran at once.
fn survey_slices(space: JointSpace, slicing: Slicing, settings: Settings) {
  task_count = min(settings.task_count, slicing.slice_count())
  tasks.each_index(task_count, first => {
    for slice_number in first..slicing.slice_count() by task_count {
      deliver(space, slicing, slice_number)
    }
  })
}

fn deliver(space: JointSpace, slicing: Slicing, slice_number: Int) {
  slice = slicing.slice(slice_number)

  // Tasks share one core, so each hands its arithmetic to a thread.
  findings = cores.compute(() => survey.survey(space, slice)) else fail Interrupted {}

  // A call fails only if this task or the collector has been canceled.
  _ = mailbox.call(Collector, Delivery { slice_number, findings }) catch _ { fail Interrupted {} }
}
