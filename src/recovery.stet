// A proof that no faults can leave a cluster stuck. `recover` plays a network that has come back.
// It takes only the steps that any caller can, and it's proved to complete every log, whatever
// happened before. The command doesn't use it: a run's own timers and dice are in simulation.stet.
part proofs/recovery

import ./cluster { Cluster, PacketId, differ_only_at }
import ./journal { one_more }
import ./report { NodeId, Report }

pub fn recover(edit cluster: Cluster) {
  claim terminates
  claim never panics except [one_more]
  claim cluster.has_same_filings_as(old cluster)
  claim every id in 0..cluster.nodes.size { cluster.has_released_everything(id) }

  for author in 0..cluster.nodes.size {
    invariant has_grown(cluster, old cluster)
    invariant every done in 0..author { is_spread(cluster, done) }

    spread_reports(edit cluster, author)
  }

  for id in 0..cluster.nodes.size {
    invariant has_grown(cluster, old cluster) and is_all_spread(cluster)
    invariant every done in 0..id { is_all_released(cluster, done) }

    release_everything(edit cluster, id)
  }
}
