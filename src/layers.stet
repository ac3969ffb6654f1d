// Which labels are judged together. Ranges in different layers are never paired, and never make
// each other merged or split.
import ../stretches { Span }

pub type Layers =
  | one
  | per_label
  | grouped(Groups)  // `Layers.of_groups` makes this one.

// The groups are read once, so that a long list of them isn't read again for each document.
pub type Groups {
  layer_of: Map<Text, Size>,
  first_repeat: Text?,
  lists: ProofOnly<List<List<Text>>>,
}
  claim if @first_repeat is some(label) {
    is_first_repeat(label, @lists)
  } else {
    are_numbered(@lists, @layer_of)
  }

// Each group is a layer, and all the unlisted labels together make one more. If a label is in two
// groups, it's `compare` that refuses them.
pub fn Layers.of_groups(groups: [List<Text>]) -> Layers {
  claim result is :grouped(_) and result.groups() == groups

  var layer_of = Map<Text, Size>()
  for index, group in groups {
    invariant are_numbered(groups[..index], layer_of)

    if group.first_where(label => layer_of.has(label)) is some(label) {
      return :grouped(Groups { layer_of, first_repeat: label, lists: proof_only(groups) })
    }

    for label in group { layer_of[label] = index + 1 }
  }

  :grouped(Groups { layer_of, first_repeat: none, lists: proof_only(groups) })
}

// The first label, in reading order, that an earlier group has.
pub fn repeated_label(layers: Layers) -> Text? {
  claim (result is none) == are_disjoint(layers.groups())
  claim if result is some(label) { is_first_repeat(label, layers.groups()) }

  if layers is :grouped(groups) { groups.first_repeat } else { none }
}

// A number for each range. A reference and a prediction have the same one just if they share a
// layer.
pub data LayerNumbers { of_references: List<Size>, of_predictions: List<Size> }

pub fn numbers(layers: Layers, references: [Span], predictions: [Span]) -> LayerNumbers {
  proved require are_disjoint(layers.groups())
  claim result.of_references.size == references.size
  claim result.of_predictions.size == predictions.size
  claim every i, this in references {
    every j, that in predictions {
      (result.of_references[i] == result.of_predictions[j]) == layers.join(this.label, that.label)
    }
  }

  match layers {
    :one => look_up(Map(), references, predictions)
    :per_label => look_up(number_each_label(references), references, predictions)
    :grouped(groups) => look_up(groups.layer_of, references, predictions)
  }
}

// The layer of all the labels that have no number of their own.
const unlisted = 0

fn look_up(listed: Map<Text, Size>, references: [Span], predictions: [Span]) -> LayerNumbers {
  LayerNumbers {
    of_references: references.map(span => listed.get(span.label) else unlisted),
    of_predictions: predictions.map(span => listed.get(span.label) else unlisted),
  }
}

// Labels that only predictions have can stay unlisted, since they meet no reference there either.
fn number_each_label(references: [Span]) -> Map<Text, Size> {
  claim every span in references { result.has(span.label) }
  claim every label, number in result {
    0 < number <= references.size and references[number - 1].label == label
  }

  var listed = Map<Text, Size>()
  for index, span in references { _ = listed.get_or_insert(span.label, index + 1) }
  listed
}

// The groups as the caller listed them, if there are any.
pub spec fn Layers.groups(self) -> List<List<Text>> {
  if self is :grouped(groups) { groups.lists } else { [] }
}

// Whether two labels are in the same layer.
pub spec fn Layers.join(self, a: Str, b: Str) -> Bool {
  if self is :per_label { return a == b }
  every group in @groups() { group.has(a) == group.has(b) }
}

// Whether no label is in two groups.
pub spec fn are_disjoint(groups: [List<Text>]) -> Bool {
  every g, group in groups {
    every label in group { not is_listed_before(label, groups, g) }
  }
}

// Whether this is the first label, in reading order, that an earlier group has.
pub spec fn is_first_repeat(label: Str, groups: [List<Text>]) -> Bool {
  any g, group in groups {
    are_disjoint(groups[..g]) and any k, found in group {
      found == label
        and is_listed_before(label, groups, g)
        and every earlier in group[..k] { not is_listed_before(earlier, groups, g) }
    }
  }
}

spec fn is_listed_before(label: Str, groups: [List<Text>], position: Int) -> Bool {
  any g, group in groups { g < position and group.has(label) }
}

// Whether `layer_of` has just the listed labels, and numbers each by its group, from one.
spec fn are_numbered(groups: [List<Text>], layer_of: Map<Text, Size>) -> Bool {
  (every g, group in groups {
    every label in group { layer_of.get(label) is some(number) and number == g + 1 }
  })
    and every label, number in layer_of {
      0 < number <= groups.size and groups[number - 1].has(label)
    }
}
