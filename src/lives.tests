import ./generators { choppy_demo, random_demo }
import ./model
import ./sketches { Demo, Role }

// Returns the lives of a buffer that has each of these roles for one frame.
fn lives_with(roles: [Role]) -> List<Text> {
  lives = Lives.of(Demo.one_frame_each(roles).sequence(), 0, roles.size)
  lives.all.filter(life => life.buffer == 1).map(life => {
    "{life.span.start}..{life.span.end}{if life.starts_black { " black" } else { "" }}"
  })
}

test "a picture is carried to its next use, unless that's only an overwrite" {
  expect lives_with([:overwrite, :ignore, each(Role.read, :update, :zoom), :ignore]) == ["0..3"]
  expect lives_with([:overwrite, :ignore, :overwrite, :read]) == ["0..1", "2..4"]
  expect lives_with([:ignore, :overwrite, :overwrite]) == ["1..3"]
}

test "a buffer that nothing has written isn't carried, and begins each life black" {
  expect lives_with([:read, :ignore, :read, :ignore, :update, :ignore, :read])
    == ["0..1 black", "2..3 black", "4..7 black"]
}

test "a buffer that no frame uses has an empty life" {
  expect lives_with([:ignore, :ignore]) == ["0..0"]
}

test "a buffer has one life in each frame in which it counts, and none in any other" (seed: u32) {
  demo = each(random_demo(seed), choppy_demo(seed))
  lives = Lives.of(demo.sequence(), demo.screen, demo.frames)
  for frame in 0..demo.frames + 2 {
    alive = lives.all.filter(life => life.span.start <= frame < life.span.end)
    expect alive.map(life => Int(life.buffer)).sorted() == model.counted_in(demo, frame)
  }
}
