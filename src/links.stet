// Which jobs a job follows or needs, counting those that it reaches through others.
import ./jobs { Job }

// A job follows those in both of its lists, and needs only those in `needs=`.
pub type Link = follows | needs

pub spec fn names(jobs: Map<Text, Job>, link: Link, name: Str, other: Str) -> Bool {
  jobs.get(name) is some(job)
    and (job.details.needs.has(other) or (link is :follows and job.details.after.has(other)))
}

pub spec data Chain { names: List<Text> }

// The chain leads from the job to the other, and each job in it names the next.
pub spec fn Chain.leads(self, jobs: Map<Text, Job>, link: Link, name: Str, other: Str) -> Bool {
  @names.size >= 2
    and @names[0] == name
    and @names[@names.size - 1] == other
    and every i in 1..@names.size { names(jobs, link, @names[i - 1], @names[i]) }
}

// Whether the job follows the other, or needs it. No job's progress matters.
pub spec fn is_linked(jobs: Map<Text, Job>, link: Link, name: Str, other: Str) -> Bool {
  opaque
  any chain: Chain { chain.leads(jobs, link, name, other) }
}

// The jobs that this one follows, or needs.
pub fn linked(jobs: Map<Text, Job>, link: Link, name: Str) -> Set<Text> {
  claim every other: Text { result.has(other) == is_linked(jobs, link, name, other) }

  var found = Set<Text>(), unvisited: List<Text> = [name]
  while unvisited.pop() is some(next) {
    invariant every each in unvisited { each == name or found.has(each) }
    invariant every each in found { is_linked(jobs, link, name, each) }
    invariant every each: Text {
      if (each == name or found.has(each)) and not unvisited.has(each) {
        every other: Text {
          if names(jobs, link, each, other) { found.has(other) }
        }
      }
    }

    named = named_by(jobs, link, next)
    prove every other in named { is_linked(jobs, link, name, other) } by {
      one_step(jobs, link, next, other)
      joins_up(jobs, link, name, next, other)
    }

    spec was_found = found
    spec was_unvisited = unvisited
    for at, other in named {
      invariant every each: Text {
        found.has(each) == (was_found.has(each) or named[..at].has(each))
      }

      invariant every each: Text {
        unvisited.has(each)
          == (was_unvisited.has(each) or (found.has(each) and not was_found.has(each)))
      }

      if found.add(other) { unvisited.push(other) }
    }
  }

  proof has_all_linked(jobs, link, name, found)
  found
}

fn named_by(jobs: Map<Text, Job>, link: Link, name: Str) -> List<Text> {
  claim every other: Text { result.has(other) == names(jobs, link, name, other) }

  details = jobs.get(name)?.details else return []
  match link {
    :follows => details.needs + details.after
    :needs => details.needs
  }
}

// Those of them that pass a test, in the order that they were listed.
pub fn linked_where(
  jobs: Map<Text, Job>,
  link: Link,
  name: Str,
  test: pure fn(Job) -> Bool,
) -> List<Text> {
  claim every other: Text {
    result.has(other)
      == (jobs.get(other) is some(job) and is_linked(jobs, link, name, other) and test(job))
  }

  found = linked(jobs, link, name)
  jobs.keys().filter(other => found.has(other) and test(jobs[other]))
}

// The jobs that this one still has to wait for.
pub fn awaited(jobs: Map<Text, Job>, name: Str) -> List<Text> {
  claim result.is_empty() == has_its_turn(jobs, name)
  claim every other: Text {
    result.has(other)
      == (jobs.get(other) is some(job)
        and is_linked(jobs, :follows, name, other)
        and job.progress is not :done | :dropped)
  }

  linked_where(jobs, :follows, name, other => not other.is_settled())
}

// Each job that this one follows is done or dropped.
pub spec fn has_its_turn(jobs: Map<Text, Job>, name: Str) -> Bool {
  every other, job in jobs {
    if is_linked(jobs, :follows, name, other) { job.progress is :done | :dropped }
  }
}

// ## Facts about chains

pub proof fn one_step(jobs: Map<Text, Job>, link: Link, name: Text, other: Text) {
  claim if names(jobs, link, name, other) { is_linked(jobs, link, name, other) }

  prove if names(jobs, link, name, other) {
    Chain { names: [name, other] }.leads(jobs, link, name, other)
  }
}

pub proof fn joins_up(jobs: Map<Text, Job>, link: Link, first: Text, middle: Text, last: Text) {
  claim if is_linked(jobs, link, first, middle) and is_linked(jobs, link, middle, last) {
    is_linked(jobs, link, first, last)
  }

  prove every a: Chain {
    every b: Chain {
      if a.leads(jobs, link, first, middle) and b.leads(jobs, link, middle, last) {
        Chain { names: a.names + b.names[1..] }.leads(jobs, link, first, last)
      }
    }
  }
}

pub proof fn named_jobs_are_linked(jobs: Map<Text, Job>, name: Text) {
  require jobs.has(name)
  claim every other in jobs[name].details.needs {
    is_linked(jobs, :needs, name, other) and is_linked(jobs, :follows, name, other)
  } by {
    one_step(jobs, :needs, name, other)
  }
}

pub proof fn chains_join(jobs: Map<Text, Job>, link: Link) {
  claim every first: Text {
    every middle: Text {
      every last: Text {
        if is_linked(jobs, link, first, middle) and is_linked(jobs, link, middle, last) {
          is_linked(jobs, link, first, last)
        }
      }
    }
  } by {
    joins_up(jobs, link, first, middle, last)
  }
}

// A set that has all that the job names, and all that its own members name, has the whole chain.
proof fn has_all_linked(jobs: Map<Text, Job>, link: Link, name: Text, found: Set<Text>) {
  require every each: Text {
    every other: Text {
      if (each == name or found.has(each)) and names(jobs, link, each, other) { found.has(other) }
    }
  }

  claim every other: Text {
    if is_linked(jobs, link, name, other) { found.has(other) }
  }

  prove every other: Text {
    every chain: Chain {
      if chain.leads(jobs, link, name, other) {
        every i in 1..chain.names.size { found.has(chain.names[i]) }
      }
    }
  }
}

pub spec fn have_same_details(before: Map<Text, Job>, after: Map<Text, Job>) -> Bool {
  every name: Text { before.get(name)?.details == after.get(name)?.details }
}

pub proof fn links_are_kept(before: Map<Text, Job>, after: Map<Text, Job>) {
  require have_same_details(before, after)
  claim every link: Link {
    every name: Text {
      every other: Text {
        is_linked(before, link, name, other) == is_linked(after, link, name, other)
      }
    }
  }
}
