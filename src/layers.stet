// Which labels are judged together. Ranges in different layers are never paired, and never make
// each other merged or split.
import ../stretches { Span }

pub type Layers = one | per_label

// A number for each range. A reference and a prediction have the same one just if they share a
// layer.
pub data LayerNumbers { of_references: List<Size>, of_predictions: List<Size> }

pub fn numbers(layers: Layers, references: [Span], predictions: [Span]) -> LayerNumbers {
  match layers {
    :one => look_up(Map(), references, predictions)
    :per_label => look_up(number_each_label(references), references, predictions)
  }
}

// The layer of all the labels that have no number of their own.
const unlisted = 0

fn look_up(listed: Map<Text, Size>, references: [Span], predictions: [Span]) -> LayerNumbers {
  LayerNumbers {
    of_references: references.map(span => listed.get(span.label) else unlisted),
    of_predictions: predictions.map(span => listed.get(span.label) else unlisted),
  }
}

// Labels that only predictions have can stay unlisted, since they meet no reference there either.
fn number_each_label(references: [Span]) -> Map<Text, Size> {
  var listed = Map<Text, Size>()
  for index, span in references { _ = listed.get_or_insert(span.label, index + 1) }
  listed
}
