// Turns the caller's spans into the marks that are compared.
import ../stretches { Span }
import ./ignored { Ignored, Region, is_all_ignored, is_nearly_ignored }
import ./layers as layering { Layers }
import ./marks { Mark, Side }
import ./proofs/marks_of_spans { are_marks_of }

// The references' side, and then the predictions'.
pub fn of_spans(
  references: [Span],
  predictions: [Span],
  tolerance: Int,
  ignore: [Region],
  layers: Layers,
) -> (Side, Side) {
  proved require tolerance >= 0 and layering.are_disjoint(layers.groups())
  proved require every span in references { span.start < span.end }
  proved require every span in predictions { span.start < span.end }

  regions = Ignored(ignore)
  numbers = layering.numbers(layers, references, predictions)
  reference_marks = marks_of(references, numbers.of_references, regions, tolerance)
  prediction_marks = marks_of(predictions, numbers.of_predictions, regions, tolerance)
  (
    Side(reference_marks, i => edges(references[i])),
    Side(prediction_marks, j => edges(predictions[j])),
  )
}

fn edges(span: Span) -> (Int, Int) { (span.start, span.end) }

fn marks_of(spans: [Span], layers: [Size], regions: Ignored, tolerance: Int) -> List<Mark> {
  proved require tolerance >= 0 and every span in spans { span.start < span.end }
  proved require layers.size == spans.size
  claim are_marks_of(result, spans, regions.regions)
  claim every i, layer in layers { result[i].layer == layer }
  claim every i, span in spans {
    result[i].is_excusable == is_nearly_ignored(regions.regions, span.start, span.end, tolerance)
  }

  claim every i, span in spans {
    if is_all_ignored(regions.regions, span.start, span.end) {
      result[i].is_excusable and result[i].start == result[i].end
    }
  }

  List.filled_by(spans.size, index => {
    span = spans[index]
    Mark {
      start: regions.closed_up(span.start),
      end: regions.closed_up(span.end),
      label: span.label,
      layer: layers[index],
      is_excusable: regions.nearly_covers(span.start, span.end, tolerance),
    }
  })
}
