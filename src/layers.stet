// Which labels are judged together. Ranges in different layers are never paired, and never make
// each other merged or split.
import ../stretches { Span }

pub type Layers =
  | one
  | per_label
  | grouped(Groups)  // `Layers.of_groups` makes this one.

// The groups are read once, so that a long list of them isn't read again for each document.
pub type Groups { layer_of: Map<Text, Size>, first_repeat: Text? }

// Each group is a layer, and all the unlisted labels together make one more. If a label is in two
// groups, it's `compare` that refuses them.
pub fn Layers.of_groups(groups: [List<Text>]) -> Layers {
  var layer_of = Map<Text, Size>()
  for index, group in groups {
    if group.first_where(label => layer_of.has(label)) is some(label) {
      return :grouped(Groups { layer_of, first_repeat: label })
    }

    for label in group { layer_of[label] = index + 1 }
  }

  :grouped(Groups { layer_of, first_repeat: none })
}

// The first label, in reading order, that an earlier group has.
pub fn repeated_label(layers: Layers) -> Text? {
  if layers is :grouped(groups) { groups.first_repeat } else { none }
}

// A number for each range. A reference and a prediction have the same one just if they share a
// layer.
pub data LayerNumbers { of_references: List<Size>, of_predictions: List<Size> }

pub fn numbers(layers: Layers, references: [Span], predictions: [Span]) -> LayerNumbers {
  match layers {
    :one => look_up(Map(), references, predictions)
    :per_label => look_up(number_each_label(references), references, predictions)
    :grouped(groups) => look_up(groups.layer_of, references, predictions)
  }
}

// The layer of all the labels that have no number of their own.
const unlisted = 0

fn look_up(listed: Map<Text, Size>, references: [Span], predictions: [Span]) -> LayerNumbers {
  LayerNumbers {
    of_references: references.map(span => listed.get(span.label) else unlisted),
    of_predictions: predictions.map(span => listed.get(span.label) else unlisted),
  }
}

// Labels that only predictions have can stay unlisted, since they meet no reference there either.
fn number_each_label(references: [Span]) -> Map<Text, Size> {
  var listed = Map<Text, Size>()
  for index, span in references { _ = listed.get_or_insert(span.label, index + 1) }
  listed
}
