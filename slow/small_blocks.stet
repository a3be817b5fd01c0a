// A list is emptiest just as it has doubled, so these have their brinks all over a doubling.
import ../test/small_blocks as catching_up

fn main() {
  for reader_count in [1, 10, 12, 17, 40] { catching_up.try_every_shape(reader_count) }
}
