// Every entry meets every other. Entries are known here by their positions in a list.
import ../share/game { Payoffs }
import ../share/matches { Match, play_match }
import ../share/pair { Pair, Side }
import ../share/strategy { Rows }

// `meetings[high][low]` is the match between two entries, in which the lower is on the left.
pub type Meetings = List<List<Match>>

// A match from one side's point of view, with what the standings need to know about it.
pub data Bout {
  points: Int,
  share_count: Int,
  feud_count: Int,
  misunderstanding_count: Int,
  longest_misunderstanding: Int,
}

pub fn play_all(tables: [Rows], payoffs: Payoffs, pattern: [Pair<Bool>]) -> Meetings {
  claim result.size == tables.size
  claim every high, row in result {
    row.size == high and every low, played in row {
      played == play_match(tables[low], tables[high], payoffs, pattern)
    }
  }

  List.filled_by(tables.size, high => {
    List.filled_by(high, low => play_match(tables[low], tables[high], payoffs, pattern))
  })
}

// How `entry` did against each entry in turn, with none for itself.
pub fn bouts_of(meetings: Meetings, entry: Int) -> List<Bout?> {
  require 0 <= entry < meetings.size and every high, row in meetings { row.size == high }
  claim result.size == meetings.size and result[entry] is none
  claim every low in 0..entry { result[low] == bout(meetings[entry][low], :right) }
  claim every high in entry + 1..meetings.size {
    result[high] == bout(meetings[high][entry], :left)
  }

  List.filled_by(meetings.size, opponent => {
    if opponent < entry {
      some(bout(meetings[entry][opponent], :right))
    } else if opponent > entry {
      some(bout(meetings[opponent][entry], :left))
    } else {
      none
    }
  })
}

pub fn bout(played: Match, side: Side) -> Bout {
  claim result.points == if side is :left { played.score.left } else { played.score.right }

  feuds = played.all_feuds()
  misunderstandings = feuds.filter(feud => feud.is_misunderstanding())
  Bout {
    points: played.score.of(side),
    share_count: played.share_count(side),
    feud_count: feuds.size,
    misunderstanding_count: misunderstandings.size,
    longest_misunderstanding: misunderstandings.map(feud => feud.length()).max() else 0,
  }
}

pub data Place { entry: Int, points: Int, rank: Int }

pub fn total(bouts: [Bout?]) -> Int { bouts.sum(it => it?.points else 0) }

// Takes each entry's total, and puts the highest first. Equal totals share a rank.
pub fn places(totals: [Int]) -> List<Place> {
  claim result.size == totals.size
  claim every entry in 0..totals.size { result.any(place => place.entry == entry) }
  claim every place in result {
    0 <= place.entry < totals.size
      and place.points == totals[place.entry]
      and place.rank == 1 + totals.count(other => other > place.points)
  }

  claim every i in 1..result.size { result[i - 1].points >= result[i].points }

  var found = List.filled_by(totals.size, entry => Place {
    entry,
    points: totals[entry],
    rank: 1 + totals.count(other => other > totals[entry]),
  })

  found.sort_by(place => -place.points)
  found
}
