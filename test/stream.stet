// Publishes a station's samples, for the scripts in this folder.
import tasks
import ./broker { Client }

pub const epoch = 1_700_000_000_000_000_000
pub const block_size = 10_000  // This is the most that a block may have.

// An unbroken run of samples with step 1 and value 7, in blocks that are numbered from 0.
pub data Stream { name: Text = "A", start: Int = epoch, block_size: Size = block_size }

pub type Promising = not_at_all | after_each_block | at_the_end

// Sends `count` blocks on a link of their own.
pub fn Stream.publish(
  self,
  count: Int,
  first: Int = 0,
  promising: Promising = :not_at_all,
  pause: Duration = 0s,
) {
  var link = Client.connect()
  for index in first..first + count {
    @send_block(edit link, index)
    if promising is :after_each_block { @promise(edit link, index + 1) }
    if pause > 0s { _ = tasks.sleep(pause) }
  }

  if promising is :at_the_end { @promise(edit link, first + count) }
}

pub fn Stream.send_block(self, edit link: Client, index: Int) { @send_batch(edit link, index, 1) }

// Sends `count` blocks in one write, and then reads their replies.
pub fn Stream.send_batch(self, edit link: Client, first: Int, count: Size) {
  values = " 7".repeat(@block_size)
  lines = List.filled_by(count, i => "block {@name} {@time_of(first + i)} 1{values}\n")
  link.connection.send(lines.join(""))
  for _ in lines { link.expect_line("ok {@block_size}") }
}

// Promises past the first `count` blocks.
pub fn Stream.promise(self, edit link: Client, count: Int) {
  link.ask("promise {@name} {@time_of(count)}", "ok {@time_of(count)}")
}

fn Stream.time_of(self, index: Int) -> Int { @start + index * @block_size }
