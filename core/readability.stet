// Tells whether a value's bytes can be read back, without reading them if its type leaves no doubt.

import bytes { Anywhere, Bytes }
import format { Declared, Layout, Written }
import json
import ./json_depth { has_only_shallow_json }

// `encoded` must be what was written for a T.
pub fn can_read_back<T: Bytes<Anywhere> + Owned>(encoded: [u8]) -> Bool {
  risk<T>.is_ruled_out(encoded) or bytes.try_decode<T>(encoded) is not none
}

// What could make a type's reader refuse what its writer wrote, from least to most. Reading a value
// takes several times as long as writing it, so it's only tried if this leaves a doubt.
type Risk = nothing | deep_json | anything

const risk<T: Bytes<Anywhere>>: Risk = risk_of(bytes.layout<T, Anywhere>)

// allow(may-not-terminate): each call is given a part of its caller's layout, as the program is built
fn risk_of(layout: Layout) -> Risk {
  worst([risk_of_part(layout.root)].list() + layout.types.map(risk_of_type))
}

fn worst(risks: [Risk]) -> Risk { risks.max_by(one => Int(one)) else :nothing }

fn risk_of_type(declared: Declared) -> Risk {
  if declared.is_only_named or declared.laid is :stand_in(_, false) | :text(_) | :by_hand {
    return :anything
  }

  worst(declared.laid.parts().map(risk_of_part))
}

fn risk_of_part(part: Written) -> Risk {
  match part {
    :by_hand("json.Tree" | "json.RawJson" | "json.Number") => :deep_json
    :json_text(inner) if risk_of(inner) == :nothing and not inner.may_lose_a_part() => :nothing
    :by_hand(_) | :json_text(_) | :flat(_) | :anything | :unknown => :anything
    else => worst(part.parts().map(risk_of_part))
  }
}

fn Risk.is_ruled_out(self, encoded: [u8]) -> Bool {
  encoded.size <= json.max_size
    and (self == :nothing or (self == :deep_json and has_only_shallow_json(encoded)))
}
