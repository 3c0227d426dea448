// Why a design's odds can't be published, in words that tell the designer what to mend.
import json { Json }
import server/http
import ./design { Name }

pub type Code =
  | unknown_table
  | endless_draw
  | broken_guarantee
  | unreachable_reward
  | clashing_events
  | too_large

// `during` lists the events that are running when the flaw shows.
pub data Flaw { code: Code, message: Text, during: List<Name> = [] }
Flaw is Json { code as "error" }

pub fn Flaw.response(self) -> http.Response { http.json(422, json.encode(self)) }
