// Who is mailed after each step. delivery.stet sends the mail.
import json { Json }
import system
import server/jobs
import ./fields
import ./packet { Packet }
import ./state { State }
import ./trail { Entry }

pub type Recipient = sender | signer(Size)

pub type News =
  | ask
  | ask_again
  | remind
  | voided
  | completed
  | undelivered(signer: Size)
  | withdrawn
  | dismissed

pub fn News.is_request(self) -> Bool { self is :ask | :ask_again | :remind }

// `generation` is that of the signer whom it's to or about.
pub data Notice { to: Recipient, news: News, generation: Size = 0 }

// It's for whoever has that position now.
pub fn to_signer(packet: Packet, index: Size, news: News) -> Notice {
  require index < packet.signers.size
  claim result == Notice { to: :signer(index), news, generation: packet.signers[index].former.size }

  Notice { to: :signer(index), news, generation: packet.signers[index].generation() }
}

// Returns the notices for a step that takes the packet `id` from `before` to `after`.
pub fn for_step(state: State, id: Str, before: Packet, after: Packet) -> List<Notice> {
  require before.signers.size == after.signers.size

  // Only those whose turn it is are asked.
  claim every notice in result {
    if notice.news is :ask | :ask_again {
      notice.to is :signer(index)
        and index < after.signers.size
        and after.is_turn_of(index)
        and notice.generation == after.signers[index].generation()
    }
  }

  // Only the sender can ask for a reminder.
  claim every notice in result { notice.news is not :remind }

  // Everyone is asked when their turn comes or comes again, or a document is replaced during it.
  claim every index in 0..after.signers.size {
    is_replaced =
      after.documents != before.documents and after.documents.size >= before.documents.size
    if after.is_turn_of(index) and (not before.is_turn_of(index) or is_replaced) {
      any notice in result {
        notice.to == :signer(index) and notice.news is :ask | :ask_again
      }
    }
  }

  // A removal that leaves the signers as they were mails nobody.
  claim if after.documents.size < before.documents.size
      and after.signers == before.signers
      and after.stage == before.stage
      and after.stage is :draft | :open {
    result.is_empty()
  }

  // A new signer is asked as soon as it's their turn, and not as if they had been before.
  claim every index in 0..after.signers.size {
    if after.is_turn_of(index) and is_changed(before, after, index) {
      result.has(to_signer(after, index, :ask))
    }
  }

  // A former signer who had been asked is told, unless the new one has their address. That's all
  // that a former signer is sent, and nobody else is told so.
  claim every index in 0..after.signers.size {
    if after.stage is :open {
      result.has(to_signer(before, index, :dismissed)) == is_dismissed(before, after, index)
    }
  }

  claim every notice in result {
    if notice.to is :signer(index) {
      if notice.news is :dismissed {
        is_dismissed(before, after, index) and notice == to_signer(before, index, :dismissed)
      } else {
        notice.generation == after.signers[index].generation()
      }
    }
  }

  // Those who were asked are told of a decline, and no other signer is.
  claim every index in 0..after.signers.size {
    result.has(to_signer(after, index, :voided))
      == (after.stage is :voided(_) and is_owed_news(after, state.trail(id), index))
  }

  claim result.has(Notice { to: :sender, news: :voided }) == (after.stage is :voided(_))

  // They're told of a withdrawal too, and that's all the mail that it causes.
  claim every index in 0..after.signers.size {
    result.has(to_signer(after, index, :withdrawn))
      == (after.stage is :withdrawn(_) and is_owed_news(after, state.trail(id), index))
  }

  claim every notice in result {
    if after.stage is :withdrawn(_) { notice.to is :signer(_) and notice.news is :withdrawn }
  }

  // The sender and every signer are told when it's complete, and not before.
  claim result.has(Notice { to: :sender, news: :completed }) == (after.stage is :complete)
  claim every index in 0..after.signers.size {
    result.has(to_signer(after, index, :completed)) == (after.stage is :complete)
  }

  // Nobody is mailed twice for one step, and no notice is for someone who isn't in the packet.
  claim every i in 0..result.size {
    every j in 0..i {
      result[j].to != result[i].to or result[j].generation != result[i].generation
    }
  }

  claim every notice in result {
    if notice.to is :signer(index) { index < after.signers.size }
  }

  // None of them is dropped as out of date, unless the packet changes again.
  claim every notice in result { notice.is_current(after) }

  // Reading the trail copies it, so only the steps that need it do.
  match after.stage {
    :draft | :open => tell_former(before, after) + requests(before, after)
    :complete => tell_everyone(after, :completed)
    :voided(_) =>
      [Notice { to: :sender, news: :voided }] + tell_asked(after, state.trail(id), :voided)
    :withdrawn(_) => tell_asked(after, state.trail(id), :withdrawn)
  }
}

fn requests(before: Packet, after: Packet) -> List<Notice> {
  require before.signers.size == after.signers.size

  after.newly_due(before).map(index => {
    was_asked = before.signers[index].was_asked and not is_changed(before, after, index)
    to_signer(after, index, if was_asked { :ask_again } else { :ask })
  })
}

// They have been asked, or else their place was, and it has had no address but theirs since.
spec fn is_owed_news(packet: Packet, entries: [Entry], index: Size) -> Bool {
  signer = packet.signers[index]
  signer.was_asked or any entry in entries {
    entry.action == :asked(index) and every generation, person in signer.former {
      if generation >= entry.generation {
        fields.lower(person.email) == fields.lower(signer.person.email)
      }
    }
  }
}

fn tell_former(before: Packet, after: Packet) -> List<Notice> {
  require before.signers.size == after.signers.size
  claim every index in 0..before.signers.size {
    if is_dismissed(before, after, index) { result.has(to_signer(before, index, :dismissed)) }
  }

  claim every notice in result {
    notice.to is :signer(index)
      and index < before.signers.size
      and is_dismissed(before, after, index)
      and notice == to_signer(before, index, :dismissed)
  }

  claim every i in 0..result.size {
    every j in 0..i { result[j].to != result[i].to }
  }

  var all = List<Notice>()
  for index in 0..before.signers.size {
    if is_dismissed(before, after, index) { all.push(to_signer(before, index, :dismissed)) }
  }

  all
}

// The code and the claims both call these two, so only their own claims would notice a mistake.
fn is_dismissed(before: Packet, after: Packet, index: Size) -> Bool {
  claim if result {
    before.signers[index].was_asked
      and before.signers[index].person.email != after.signers[index].person.email
  }

  (was, now) = (before.signers[index], after.signers[index])
  is_changed(before, after, index)
    and was.was_asked
    and fields.lower(was.person.email) != fields.lower(now.person.email)
}

fn is_changed(before: Packet, after: Packet, index: Size) -> Bool {
  claim result == (after.signers[index].former.size != before.signers[index].former.size)

  after.signers[index].generation() != before.signers[index].generation()
}

fn tell_everyone(packet: Packet, news: News) -> List<Notice> {
  signers = List<Notice>.filled_by(packet.signers.size, index => to_signer(packet, index, news))
  [Notice { to: :sender, news }] + signers
}

// That's every signer who has ever been asked, even under another name.
fn tell_asked(packet: Packet, entries: [Entry], news: News) -> List<Notice> {
  claim every index in 0..packet.signers.size {
    result.has(to_signer(packet, index, news)) == is_owed_news(packet, entries, index)
  }

  claim every notice in result {
    notice.to is :signer(index)
      and index < packet.signers.size
      and notice == to_signer(packet, index, news)
  }

  claim every i in 0..result.size {
    every j in 0..i { result[j].to != result[i].to }
  }

  var all = List<Notice>()
  for index in 0..packet.signers.size {
    if was_ever_asked(packet, entries, index) { all.push(to_signer(packet, index, news)) }
  }

  all
}

fn was_ever_asked(packet: Packet, entries: [Entry], index: Size) -> Bool {
  claim result == is_owed_news(packet, entries, index)

  signer = packet.signers[index]
  if signer.was_asked { return true }
  address = fields.lower(signer.person.email)
  last_other = signer.former.find_last_where(person => fields.lower(person.email) != address)
  entries.any(entry => entry.action == :asked(index) and entry.generation > (last_other else -1))
}

// Returns the notice that follows if this one is given up on. Only a request to sign has one, so
// that mail about failed mail can't go on for ever.
pub fn Notice.if_given_up(self) -> Notice? {
  :signer(index) = @to else return none
  match @news {
    :ask | :ask_again | :remind => Notice {
      to: :sender,
      news: :undelivered(index),
      generation: @generation,
    }
    :voided | :completed | :undelivered(_) | :withdrawn | :dismissed => none
  }
}

// A request to sign can wait in the queue until after its signer's turn has ended, or they
// have been changed.
pub fn Notice.is_current(self, packet: Packet) -> Bool {
  claim if result and @news is :ask | :ask_again | :remind {
    @to is :signer(index) and packet.is_turn_of(index)
  }

  claim if result and @to is :signer(index) and @news is not :dismissed {
    @generation == packet.signers[index].generation()
  }

  if @to is :signer(index) and @generation != packet.signers[index].generation() {
    return @news is :dismissed
  }

  match @news {
    :ask | :ask_again | :remind => @to is :signer(index) and packet.is_turn_of(index)
    :voided => packet.stage is :voided(_)
    :completed => packet.stage is :complete
    :withdrawn => packet.stage is :withdrawn(_)
    :undelivered(_) => true
    :dismissed => false
  }
}

// Returns the signer whose link goes in the mail, if it has one.
pub fn Notice.link_holder(self) -> Size? {
  if @to is :signer(index) and @news is :ask | :ask_again | :remind | :completed {
    index
  } else {
    none
  }
}

pub data Queued { packet_id: Text, notice: Notice }
pub Queued is Json { is_saved = true }

pub data Outbox {}

pub Outbox is jobs.Queue {
  name = "notices"
  Value = Queued

  // A sender's room limits their backlog, and however long it is, they have to hear of a failure.
  max_backlog_from_jobs = system.no_limit
}
