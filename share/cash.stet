// The words of the cash book, which the page and the server both use.

// Who pays for the materials and wages of a sari that's canceled partway.
pub type Bearer = buyer | cooperative

// Buyers pay the cooperative, which pays weavers, so each has a side of their own.
pub type Side = buyer | weaver

pub table Kind | side: Side | label: Str {
  received     | :buyer     | "Received from the buyer"
  refunded     | :buyer     | "Refunded to the buyer"
  paid         | :weaver    | "Paid to the weaver"
  returned     | :weaver    | "Returned by the weaver"
  top_up       | :weaver    | "Top-up for the weaver"
}

pub type Amount = Int where it >= 1, "Enter whole rupees, from ₹1."
pub type Reference = Text where it.char_count() <= 80, "Keep the reference to 80 characters."

// Where one side stands. `total` is what the buyer has paid, or the weaver has been paid. Of the
// last three, `owed` is still to be paid, `owed_back` is too much, and `ahead` isn't due yet.
pub data Balance { due: Int, total: Int, owed: Int, owed_back: Int, ahead: Int }
