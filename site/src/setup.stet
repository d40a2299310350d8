// What's chosen before a game begins.
import json { Json }
import ./deal { Seed }
import ./game { Game }
import ./planner { Skill }

// Who plays the Bell Tower's scout. A friend has no skill, since the page doesn't play for them.
pub table Rival | title: Str      | skill: Skill? {
  drowsy        | "Drowsy scout"  | Skill { depth: 1, shortlist: 6 }
  keen          | "Keen scout"    | Skill { depth: 1 }
  cunning       | "Cunning scout" | Skill { depth: 3 }
  friend        | "A friend"      | none
}

pub Rival is Json

// The search's claims hold for any skill, so these tie each rival to what README.md says of her.
claim Rival.drowsy.skill is some(skill) and skill.depth == 1 and skill.shortlist == 6
claim Rival.keen.skill is some(skill) and skill.depth == 1 and skill.shortlist == 1
claim Rival.cunning.skill is some(skill) and skill.depth == 3 and skill.shortlist == 1

pub fn Rival.is_computer(self) -> Bool { @skill is not none }

pub fn Rival.awaits_person(self, now: Game) -> Bool {
  // A person always plays the Oak's scout, and plays the Tower's only as a friend.
  claim result == (now.mover() is some(:oak) or (now.mover() is some(:tower) and self == :friend))

  now.mover() is some(site) and (site == :oak or not @is_computer())
}

pub data Setup { seed: Seed, rival: Rival }
pub Setup is Json
