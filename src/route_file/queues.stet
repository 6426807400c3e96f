// Reads one entry after "waiting", such as "2:25% 6:75%", as queues whose odds are whole numbers.
part of route_file

// A queue as it's written, such as 4:25%, 4:3, or just 4 for odds of 1.
type WrittenQueue { people: Size, odds: WrittenOdds }

fn parse_waiting(entry: Str) -> List<Queue> {
  claim if succeeds { are_queues_in(result, entry) }

  written = parse_each_queue(entry.words().list())
  check_total(written.map(queue => queue.odds))
  with_whole_odds(possible(written))
}

fn parse_each_queue(words: [Str]) -> List<WrittenQueue> {
  claim if succeeds { are_queue_words_read(result, words) }

  words.map(word => parse_queue(word))
}

fn parse_queue(word: Str) -> WrittenQueue {
  claim if succeeds { result.is_read_from(word) }

  (people, after_colon) = word.cut(':')
  WrittenQueue {
    people: parse_count(people),
    odds: parse_odds(after_colon else "1") else fail Problem.not_odds(word),
  }
}

fn check_total(written: [WrittenOdds]) {
  claim succeeds == (written_odds_total(written).above != 0 and odds_add_up(written))

  if sum_written_odds(written).is_zero() { fail Problem.no_queues }
  if wrong_total(written) is some(total) { fail Problem.wrong_total(total) }
}

fn possible(written: [WrittenQueue]) -> List<WrittenQueue> {
  claim result == written.filter(queue => queue.odds.number.value().above != 0)

  written.filter(queue => not queue.odds.number.is_zero())
}

fn with_whole_odds(written: [WrittenQueue]) -> List<Queue> {
  claim are_queues_in_proportion(result, written)

  odds = fraction.in_whole_numbers(written.map(queue => queue.odds.number))
  List.filled_by(written.size, at => Queue { people: written[at].people, odds: odds[at] })
}

// They're the entry's queues whose odds are above 0, and the entry's odds add up.
spec fn are_queues_in(queues: [Queue], entry: [u8]) -> Bool {
  opaque

  any written: List<WrittenQueue> {
    are_queue_words_read(written, entry.word_list())
      and odds_add_up(written.map(queue => queue.odds))
      and written_odds_total(written.map(queue => queue.odds)).above != 0
      and are_queues_in_proportion(
        queues,
        written.filter(queue => queue.odds.number.value().above != 0),
      )
  }
}

spec fn are_queue_words_read(written: [WrittenQueue], words: [[u8]]) -> Bool {
  written.size == words.size and every at, word in words { written[at].is_read_from(word) }
}

spec fn WrittenQueue.is_read_from(self, word: [u8]) -> Bool {
  (people, after_colon) = word.cut(':')
  whole_in(people) == @people and @odds.is_read_from(after_colon else "1")
}

// They're the same queues, and any two of them have the odds against each other that were written.
spec fn are_queues_in_proportion(queues: [Queue], written: [WrittenQueue]) -> Bool {
  queues.map(queue => queue.people) == written.map(queue => queue.people)
    and fraction.is_in_proportion(
      queues.map(queue => queue.odds),
      written.map(queue => queue.odds.number),
    )
}
