// Why a call can be refused, and how each reason is worded.

part of pagecurl

pub type BadBook = no_pages | odd_page_count | page_differs_in_size(Int)

BadBook is Shown {
  fn text(self) -> Text {
    match self {
      :no_pages => "a book needs pages"
      :odd_page_count => "a book needs an even number of pages, since each is shown beside another"
      :page_differs_in_size(index) => "the page at index {index} isn't the size of the first"
    }
  }
}

pub type Refusal = not_finite | no_page_to_turn | another_corner_is_lifted

Refusal is Shown {
  fn text(self) -> Text {
    match self {
      :not_finite => "a position must be a finite number"
      :no_page_to_turn => "there's no page to turn on that side"
      :another_corner_is_lifted => "another corner is still in the air"
    }
  }
}

// Why a call that needs no pointer was refused. A program that matches on every `Refusal` of a drag
// needn't know of these.
pub type ClickRefusal =
  | bad_share
  | no_such_spread
  | corner_is_held
  | another_corner_is_lifted
  | no_page_to_turn

ClickRefusal is Shown {
  fn text(self) -> Text {
    match self {
      :bad_share => "a peek's share must be over 0 and at most 0.5"
      :no_such_spread => "the book has no such spread"
      :corner_is_held => "a corner is being held"
      :another_corner_is_lifted => Refusal.another_corner_is_lifted.text()
      :no_page_to_turn => Refusal.no_page_to_turn.text()
    }
  }
}

pub type PictureRefusal = no_such_page | wrong_size

PictureRefusal is Shown {
  fn text(self) -> Text {
    match self {
      :no_such_page => "the book has no such page"
      :wrong_size => "the picture isn't the size of the book's pages"
    }
  }
}
