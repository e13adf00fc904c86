#!/bin/sh
set -e

# A user's release has its own types, and none of the proofs that are saved here. It has to pass
# without proving this package's claims again.
package=$(pwd)
user=$(mktemp -d)
trap 'rm -rf "$user"' EXIT
cd "$user"
cp "$package/package.stet" .
mkdir src
cat > src/main.stet <<'END'
import local/blockqueue { BlockQueue, Entry, NewPriority }

unique type Job { name: Text, weight: F64, tags: Map<Text, Int> }

fn job(name: Str) -> Job { Job { name, weight: 1.0, tags: Map() } }

fn main() {
  var jobs = BlockQueue<Job>.new()
  jobs.push(1, job("cleared"))
  if jobs.clear() != 1 { panic("the queue wasn't cleared") }
  jobs.push_all([Entry { priority: 30, value: job("c") }, Entry { priority: 5, value: job("a") }])
  b = jobs.push(50, job("b"))
  jobs.set_priority(b, 40)
  jobs.lower_priority(b, 35)
  jobs.set_priorities([NewPriority { handle: b, priority: 60 }])
  jobs.lower_priorities([NewPriority { handle: b, priority: 5 }])
  if jobs.get_priority(b) != 5 { panic("the priority didn't change") }
  _ = jobs.cancel(jobs.push(20, job("canceled")))
  jobs.compact()
  if jobs.pop() is some(entry) { Console.print(entry.value.name) }
  for entry in jobs.pop_below(30) { Console.print(entry.value.name) }
  for entry in jobs.pop_batch(8) { Console.print(entry.value.name) }
}
END
stet add "$package" local/blockqueue
stet release
test "$(out/main | tr -d '\n')" = abc
test ! -e proofs
