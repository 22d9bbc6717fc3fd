// Puts what goes on in the hall into words.
import extra/text_order
import ./hall { Holder, Refusal, longest_name, most_sitters }
import ./props { Prop, Shelf, most_of_one_prop }
import ./wording { joined_with_and, noun }

// As in "the firm round cushion, 2 folded blankets and a floor mat". It's "the" if the hall owns
// just one.
pub fn props_in_words(props: [Prop], owned: Shelf) -> Text {
  var phrases = List<Text>()
  for prop in Set.of(props) {
    count = props.count(it => it == prop)
    article = if owned.stock(prop).count == 1 { "the" } else { "a" }
    phrases.push(if count == 1 { "{article} {noun(prop)}" } else { "{count} {noun(prop)}s" })
  }

  joined_with_and(phrases.map(it => it[..]))
}

// People who hold the same props share a sentence, since there may be 50 of them.
pub fn who_has_what(take holders: List<Holder>, owned: Shelf) -> Text {
  text_order.sort_by(edit holders, holder => holder.name)
  var names_by_props = Map<Text, List<Text>>()
  for holder in holders {
    names_by_props.get_or_insert(props_in_words(holder.props, owned), []).push(holder.name)
  }

  names_by_props
    .map((props, names) => {
      verb = if names.size == 1 { "has" } else { "each have" }
      "{joined_with_and(names.map(it => it[..]))} {verb} {props}."
    })
    .join(" ")
}

pub fn why_refused(refusal: Refusal, owned: Shelf) -> Text {
  match refusal {
    :hall_is_full => "The hall already has {most_sitters} sitters. Forget one to make room."
    :no_such_sitter => "That sitter has been forgotten, so nothing was saved for them."
    :has_said_more(name) => "{name} wasn’t forgotten, since they’ve said more in another tab."
    :fitting_has_changed(name) =>
      "{name} didn’t start again, since their fitting has changed in another tab."
    :name_is_blank => "A name needs at least one character."
    :name_is_too_long => "A name can have at most {longest_name} characters."
    :name_is_taken(name) => "Another sitter is already called {name}."
    :not_a_count => "A count is a whole number from 0 to {most_of_one_prop}."
    :count_is_too_high => "That’s too many. A count goes up to {most_of_one_prop}."
    :count_is_below_use(holders) => {
      in_use = holders.sum(holder => holder.props.size)
      "The count can’t go below the {in_use} in use. {who_has_what(holders, owned)}"
    }
    :props_are_in_use(holders) => "Those props couldn’t be taken. {who_has_what(holders, owned)}"
    :props_are_gone => "Those props couldn’t be taken, since some have left the shelf."
  }
}
