// Who is mailed after each step. delivery.stet sends the mail.
import json { Json }
import system
import server/jobs
import ./packet { Packet }

pub type Recipient = sender | signer(Size)

pub type News =
  | ask
  | ask_again
  | remind
  | voided
  | completed
  | undelivered(signer: Size)
  | withdrawn

pub data Notice { to: Recipient, news: News }

// Returns the notices for a step that took a packet from `before` to `after`.
pub fn for_step(before: Packet, after: Packet) -> List<Notice> {
  require before.signers.size == after.signers.size

  // Only those whose turn it is are asked.
  claim every notice in result {
    if notice.news is :ask | :ask_again {
      notice.to is :signer(index) and index < after.signers.size and after.is_turn_of(index)
    }
  }

  // Only the sender can ask for a reminder.
  claim every notice in result { notice.news is not :remind }

  // Everyone is asked when their turn comes or comes again, or a document changes during it.
  claim every index in 0..after.signers.size {
    if after.is_turn_of(index)
        and (not before.is_turn_of(index) or after.documents != before.documents) {
      any notice in result {
        notice.to == :signer(index) and notice.news is :ask | :ask_again
      }
    }
  }

  // Those who were asked are told of a decline, and no other signer is.
  claim every index in 0..after.signers.size {
    result.has(Notice { to: :signer(index), news: :voided })
      == (after.stage is :voided(_) and after.signers[index].was_asked)
  }

  claim result.has(Notice { to: :sender, news: :voided }) == (after.stage is :voided(_))

  // They're told of a withdrawal too, and that's all the mail that it causes.
  claim every index in 0..after.signers.size {
    result.has(Notice { to: :signer(index), news: :withdrawn })
      == (after.stage is :withdrawn(_) and after.signers[index].was_asked)
  }

  claim every notice in result {
    if after.stage is :withdrawn(_) { notice.to is :signer(_) and notice.news is :withdrawn }
  }

  // The sender and every signer are told when it's complete, and not before.
  claim result.has(Notice { to: :sender, news: :completed }) == (after.stage is :complete)
  claim every index in 0..after.signers.size {
    result.has(Notice { to: :signer(index), news: :completed }) == (after.stage is :complete)
  }

  // Nobody is mailed twice for one step, and no notice is for someone who isn't in the packet.
  claim every i in 0..result.size {
    every j in 0..i { result[j].to != result[i].to }
  }

  claim every notice in result {
    if notice.to is :signer(index) { index < after.signers.size }
  }

  // None of them is dropped as out of date, unless the packet changes again.
  claim every notice in result { notice.is_current(after) }

  if after.stage is :voided(_) { return tell_everyone(after, :voided) }
  if after.stage is :complete { return tell_everyone(after, :completed) }
  if after.stage is :withdrawn(_) { return tell_signers(after, :withdrawn) }

  after.newly_due(before).map(index => {
    Notice {
      to: :signer(index),
      news: if before.signers[index].was_asked { :ask_again } else { :ask },
    }
  })
}

fn tell_everyone(packet: Packet, news: News) -> List<Notice> {
  [Notice { to: :sender, news }] + tell_signers(packet, news)
}

// That's every signer who has ever been asked.
fn tell_signers(packet: Packet, news: News) -> List<Notice> {
  var all = List<Notice>()
  for index, signer in packet.signers {
    if signer.was_asked { all.push(Notice { to: :signer(index), news }) }
  }

  all
}

// Returns the notice that follows if this one is given up on. Only a request to sign has one, so
// that mail about failed mail can't go on for ever.
pub fn Notice.if_given_up(self) -> Notice? {
  :signer(index) = @to else return none
  match @news {
    :ask | :ask_again | :remind => Notice { to: :sender, news: :undelivered(index) }
    :voided | :completed | :undelivered(_) | :withdrawn => none
  }
}

// A request to sign can wait in the queue until after its signer's turn has ended.
pub fn Notice.is_current(self, packet: Packet) -> Bool {
  claim if result and @news is :ask | :ask_again | :remind {
    @to is :signer(index) and packet.is_turn_of(index)
  }

  match @news {
    :ask | :ask_again | :remind => @to is :signer(index) and packet.is_turn_of(index)
    :voided => packet.stage is :voided(_)
    :completed => packet.stage is :complete
    :withdrawn => packet.stage is :withdrawn(_)
    :undelivered(_) => true
  }
}

// Returns the signer whose link goes in the mail, if it has one.
pub fn Notice.link_holder(self) -> Size? {
  if @to is :signer(index) and @news is :ask | :ask_again | :remind | :completed {
    index
  } else {
    none
  }
}

pub data Queued { packet_id: Text, notice: Notice }
pub Queued is Json { is_saved = true }

pub data Outbox {}

pub Outbox is jobs.Queue {
  name = "notices"
  Value = Queued

  // A sender's room limits their backlog, and however long it is, they have to hear of a failure.
  max_backlog_from_jobs = system.no_limit
}
