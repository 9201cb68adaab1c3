// Evens out data across storage machines. The controller reports what it sees to a Coordinator.

import ./core/coordinator { Coordinator }
import ./core/step { Job }

// The steps whose outcome hasn't been reported, oldest first.
export fn running(coordinator: Coordinator) -> List<Job> { coordinator.jobs }
