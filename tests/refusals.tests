// Helpers that say why a batch or a reply is refused.

import register_frames { Problem, Record, Register, Write, build }

pub fn complaint(writes: [Write]) -> Text {
  _ = build(writes) catch bad { return "{bad}" }
  "accepted"
}

pub fn problems_of(writes: [Write]) -> List<Problem> {
  _ = build(writes) catch bad { return bad.problems.map(each => each.problem) }
  []
}

pub fn reply_complaint<R: Record>(register: Register<R>, reply: [u8]) -> Text {
  _ = register.unpack(reply) catch bad { return "{bad}" }
  "accepted"
}
