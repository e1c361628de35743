// What a node is told when it checks in.
import json { Json }
import ./intake { Rejection }
import ./policy { Policy }
import ./standing { Standing }
import ./state { Node }

pub type Instruction = work | drain | run_diagnostics | work_on_probation

table instruction_for(is_in_maintenance: Bool, current: Standing) -> Instruction {
  true  | _                => :drain
  false | :in_service      => :work
  false | :draining(_)     => :drain
  false | :testing(_)      => :run_diagnostics
  false | :on_probation(_) => :work_on_probation
}

pub data Answer is Json {
  instruction: Instruction,
  pace_minutes: Size?,
  test_id: Text?,
  new_jobs: Size,
  rejected_jobs: List<Rejection>,
}

// Every answer is made here, from the node as it's saved.
pub fn answer_for(
  node: Node,
  limits: Policy,
  new_jobs: Size,
  take rejected_jobs: List<Rejection>,
) -> Answer {
  claim (result.instruction is :work)
    == (node.standing is :in_service and node.maintenance_since is none)
  claim (result.instruction is :drain | :run_diagnostics)
    == (node.standing.is_quarantined() or node.maintenance_since is not none)

  instruction = instruction_for(node.is_in_maintenance(), node.standing)
  is_paced = node.slowed_since is not none and limits.pace_minutes > 0
  Answer {
    instruction,
    pace_minutes: if is_paced { limits.pace_minutes } else { none },
    test_id: if instruction is :run_diagnostics and node.standing is :testing(testing) {
      testing.test_id
    } else {
      none
    },
    new_jobs,
    rejected_jobs,
  }
}
