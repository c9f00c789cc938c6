// Reads the saved tips, each with its id and its author's name.
import calls
import ../share/tip { Tip }
import ./account
import ./state { SavedTip, State }

pub data PostedTip { id: Text, tip: Tip, author: Text }

// Whether this is the tip that's saved under its id, with the name of whoever last wrote it.
pub spec fn PostedTip.is_saved(self, db: State) -> Bool {
  db.tips.row(@id) is some(saved)
    and @tip == saved.tip
    and @author == (db.names.row(saved.author_id) else "")
}

fn with_author(db: State, id: Str, saved: SavedTip) -> PostedTip {
  PostedTip { id, tip: saved.tip, author: account.name_of(db, saved.author_id) }
}

pub fn find(db: State, id: Str) -> PostedTip {
  claim succeeds == (db.tips.row(id) is not none)
  claim if succeeds { result.id == id and result.is_saved(db) }

  saved = db.tips.get(id) else fail calls.not_found("That tip has been deleted.")
  with_author(db, id, saved)
}

pub fn for_crop(db: State, crop_id: Str) -> List<PostedTip> {
  claim every posted in result { posted.is_saved(db) }
  claim every id: Text {
    if db.tips.row(id)?.tip.crop_id == crop_id {
      any posted in result { posted.id == id }
    }
  }

  claim result.all_distinct(it => it.id)

  rows = db.tips.all_with_key(it => it.crop, crop_id).to_list()
  rows.map(((id, saved)) => with_author(db, id, saved))
}

pub fn all(db: State) -> List<PostedTip> {
  claim every posted in result { posted.is_saved(db) }
  claim every id: Text {
    if db.tips.row(id) is not none {
      any posted in result { posted.id == id }
    }
  }

  claim result.all_distinct(it => it.id)

  db.tips.all().to_list().map(((id, saved)) => with_author(db, id, saved))
}
