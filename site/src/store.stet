// The register that's saved in this browser, and what follows from it.
import json { Json }
import storage
import ./example { example_register }
import ./rules/devices { DeviceId, ids_of }
import ./rules/feeds { Reach, archived_feeds, reach_of }
import ./rules/problems { find_problems }
import ./rules/register { Register }
import ./rules/traces { Atlas }

data Saved { register: Register, is_example: Bool = false }
Saved is Json

const storage_key = "register"

live slot = storage.slot(storage_key, example(), area: :unsent)

pub live register = @slot.value.register
pub live is_example = @slot.value.is_example
pub live devices = @register.network.devices
pub live scanners = ids_of(@devices, :scanner)
pub live problems = find_problems(@devices)
pub live archived = archived_feeds(@devices)
pub live atlas = Atlas(@devices)

fn example() -> Saved { Saved { register: example_register(), is_example: true } }

pub fn reach(scanner: DeviceId) -> Reach {
  reach_of(scanner, @devices[scanner].profile.image_types, @archived)
}
