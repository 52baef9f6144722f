// A view for the tests of the modules that read one.

// Each task has 1,000 records, and none of the workers has reported a copy.
pub fn view_of(owners: [WorkerId], alive: [WorkerId], draining: [WorkerId] = []) -> View {
  View {
    tasks: owners.map(owner => {
      Status { owner, epoch: 0, health: :running, end: 1000, arrived: 1000 }
    }),
    positions: Map.of(alive, worker => (worker, Map<TaskId, Size>())),
    drained: Map.of(draining, worker => (worker, Standing.draining)),
  }
}
