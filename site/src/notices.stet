// What the viewer has just been told. There's one notice at a time, so that none hides the coast.

const lifetime = 5s

pub var latest: Text? = none

// This tells a notice from the last, even if its words are the same.
pub var count = 0

pub action show(text: Text) {
  restart if running

  @latest = text
  @count += 1
  await sleep(lifetime)
  @latest = none
}
