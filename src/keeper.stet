// Keeps a match in its folder: the book itself, and a scorecard for people to read.
import io
import json
import ./book { Book, Damage }
import ./card

pub data Unopened { message: LogLine }

// Two copies of the program would overwrite each other's balls, so only one may have the folder.
pub fn claim_folder(folder: Path) -> io.Lock {
  {
    io.make_folders(folder)
    io.lock("{folder}/", 0s)
  } catch e {
    if e.reason is :busy {
      fail Unopened { message: "that match is open in another window" }
    }

    fail Unopened { message: "can't use the match's folder: {e}" }
  }
}

// Returns none for a new match.
pub fn load(folder: Path) -> Book? {
  bytes = io.read("{folder}/book.json") catch e {
    if e.reason is :missing { return none }
    fail Unopened { message: "can't read the book: {e}" }
  }

  Book.from_json(bytes) catch e {
    reason: LogLine = match e {
      json.Error(problem) => "{problem}"
      Damage(damage) => damage.message
    }

    fail Unopened { message: "book.json is damaged, and has been left as it is: {reason}" }
  }
}

pub type Trouble = book(Text) | scorecard(Text)

// Once this has returned, the book survives a power cut, unless the trouble is with the book.
pub fn save(folder: Path, book: Book) -> Trouble? {
  claim if result is not some(:book(_)) {
    any io.save(_, bytes, durable: durable) returned _ { durable and bytes == book.to_json().bytes }
  }

  io.save("{folder}/book.json", book.to_json()) catch e { return :book(e.unquoted()) }

  // The scorecard is written again at every start, so it needn't wait for the disk.
  io.save("{folder}/scorecard.txt", card.scorecard(book.game), durable: false) catch e {
    return :scorecard(e.unquoted())
  }

  none
}
