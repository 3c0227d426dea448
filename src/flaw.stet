// Why a design's odds can't be published, in words that tell the designer what to mend.
import json { Json }
import server/http

pub type Code = unknown_table | endless_draw | broken_guarantee

pub data Flaw { code: Code, message: Text }
Flaw is Json { code as "error" }

pub fn Flaw.response(self) -> http.Response { http.json(422, json.encode(self)) }
