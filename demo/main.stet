// A news feed that's read a page at a time, while more of it arrives.
import weave { Feed, Origin, Pattern, Source }

// A source's number is its place in the list that's given to Feed.new.
const articles = 0
const pictures = 1
const notices = 2

const page_size = 10

// Prints the next page, and freezes it so that it can't change under the reader.
fn show_page(edit feed: Feed<Text>) {
  page = feed.page(feed.frozen(), page_size)
  Console.print("  {page.join(" ")}")
  feed.freeze(feed.frozen() + page.size)
}

fn numbered(kind: Str, first: Size, last: Size) -> List<Text> {
  List.filled_by(last - first + 1, at => "{kind}{first + at}")
}

fn main() {
  var feed = Feed<Text>.new(
    [
      Source { items: numbered("story", 1, 30), when_exhausted: :ends_feed },
      Source { items: numbered("photo", 1, 2), when_exhausted: :drops_out },
      Source { items: ["NOTICE"], when_exhausted: :repeats },
    ],
    Pattern.cycle([(articles, 3), (pictures, 1)]).with_every(20, notices),
  )

  Console.print("Three articles and then a picture, until the pictures run out:")
  show_page(edit feed)
  show_page(edit feed)

  Console.print("More pictures arrive:")
  feed.append(pictures, numbered("photo", 3, 12))
  show_page(edit feed)

  Console.print("The reader asks for as many pictures as articles:")
  feed.set_pattern(Pattern.ratio([(articles, 1), (pictures, 1)]).with_every(20, notices))
  show_page(edit feed)

  if feed.position_of(Origin { source: articles, index: 29 }) is some(position) {
    Console.print("The last article will be at position {position}.")
  }
}
