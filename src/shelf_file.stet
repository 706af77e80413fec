// Keeps plans.json and the shelf in step, and guards the file against writing over a plan that came
// from somewhere else.
import ./folder { Problem }
import ./programme { Programme }
import ./shelf { Shelf }
import ./stored_plan { StoredPlan }

pub type ShelfFile {
  path: Path,
  // It always has what plans.json was last known to have.
  pub readonly shelf: Shelf,
  // The shelves whose saves have failed since then. The file may hold any of them instead.
  failed_shelves: List<Shelf> = [],
}

pub fn ShelfFile.open(path: Path, programme: Programme) -> ShelfFile {
  plans = folder.read_plans(path)
  shelf = Shelf(programme, plans) catch repeated {
    fail Problem { message: "plans.json is damaged: two plans are named \"{repeated.name}\"" }
  }

  ShelfFile { path, shelf }
}

// Whether the latest save of the plans succeeded, and wrote just those that are on the shelf.
pub spec fn ShelfFile.is_written(self) -> Bool {
  last folder.save_plans(_, written) returned _ and @shelf.holds(written)
}

// Puts `next` in the file, and then in the shelf's place.
pub fn ShelfFile.save(edit self, take next: Shelf) {
  claim if succeeds {
    identical(@shelf, old next) and @is_written()
  } else {
    identical(@shelf, old @shelf) and not folder.save_plans returned _
  }

  // It doesn't write over a plan that this board has neither read nor tried to write.
  claim before folder.save_plans(_, _) {
    last folder.read_plans(_) returned found and every stored in found { (old self).knows(stored) }
  }

  if not folder.read_plans(@path).all(stored => @knows(stored)) {
    fail Problem { message: "plans.json was changed by another program. Start the board again." }
  }

  folder.save_plans(@path, next.plans.map(saved => saved.stored)) catch problem {
    @failed_shelves.push(next)
    fail problem
  }

  (@shelf, @failed_shelves) = (next, [])
}

fn ShelfFile.knows(self, stored: StoredPlan) -> Bool {
  @shelf.has(stored) or @failed_shelves.any(failed => failed.has(stored))
}
