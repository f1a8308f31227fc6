// Which jobs a job follows or needs, counting those that it reaches through others.
import ./jobs { Job }

// A job follows those in both of its lists, and needs only those in `needs=`.
pub type Link = follows | needs

// The jobs that this one follows, or needs. Their progress doesn't matter.
pub fn linked(jobs: Map<Text, Job>, link: Link, name: Str) -> Set<Text> {
  var found = Set<Text>(), unvisited: List<Text> = [name]
  while unvisited.pop() is some(next) {
    details = jobs.get(next)?.details else continue
    for other in details.needs {
      if found.add(other) { unvisited.push(other) }
    }

    if link is :needs { continue }
    for other in details.after {
      if found.add(other) { unvisited.push(other) }
    }
  }

  found
}

// Those of them that pass a test, in the order that they were listed.
pub fn linked_where(
  jobs: Map<Text, Job>,
  link: Link,
  name: Str,
  test: pure fn(Job) -> Bool,
) -> List<Text> {
  found = linked(jobs, link, name)
  jobs.keys().filter(other => found.has(other) and test(jobs[other]))
}

// The jobs that this one still has to wait for.
pub fn awaited(jobs: Map<Text, Job>, name: Str) -> List<Text> {
  linked_where(jobs, :follows, name, other => not other.is_settled())
}
