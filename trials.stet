// Levels a hem by trial. The first cut follows a chalk line. Cloth hangs differently once it's cut,
// so each cut is hung to see how it came out, and the next is corrected by that.

part of drape

import ./cutting/mesh { vertices_along }
import ./fitting/shape { ClothPoint }
import ./hemming/chalk { chalk }
import ./hemming/correcting { Copies, correct }
import ./hemming/curve { has_smooth_hem }
import ./hemming/hemline { Hemline, match_ends }
import ./hemming/recut { follows_templates, recut }
import ./hemming/steps { with_steps_in_hem }
import ./inputs/pattern { Edge }

// In meters. A hem that's this near its height is level, and one that's further than this won't do.
const level_enough = 0.01
const most_uneven = 0.025

// The seconds that a garment is given to come to rest.
const resting_time = 60.0

// The share of each cut's error that the next makes up. They shrink because the folds fall
// differently each time, and so are best averaged.
const corrections = [1.0, 0.7, 0.5, 0.4, 0.3, 0.3, 0.0]

// The cuts after this many are only tried if none so far will do.
const usual_cuts = 5

// A pattern that has a hem, and has been put on and has settled.
type Trial { pattern: Pattern, garment: Garment, hem: Hem }
  claim @garment.state() == :settled and identical(@garment.hem(), some(@hem))

fn Trial.new(pattern: Pattern, take fresh: Garment, is_recut: Bool) -> Trial fails Problem {
  garment = rested(fresh)
  match garment.state() {
    :moving => fail :never_rests(is_recut)
    :snagged => fail :snags(is_recut)
    :settled => Trial { pattern, hem: garment.hem() else panic("the pattern has a hem"), garment }
  }
}

fn rested(take garment: Garment) -> Garment fails Problem {
  _ = garment.settle(resting_time)
  garment
}

// Whether it's what comes of putting its pattern on this mannequin.
spec fn Trial.is_hung_on(self, capsules: [Capsule], spacing: F64) -> Bool {
  Garment(@pattern, capsules, spacing) returns fresh
    and rested(fresh) returns worn
    and identical(worn, @garment)
}

// Returns how far the hem's worst point is from the height.
fn Trial.error(self, height: F64) -> F64 { max(height - @hem.lowest, @hem.highest - height) }

fn Trial.is_level_at(self, height: F64) -> Bool { @error(height) <= level_enough }

// Every cut is made in this trial's pattern, so a corner that one takes off is there for the next.
fn Trial.best_recut(
  self,
  templates: [Size],
  capsules: [Capsule],
  spacing: F64,
  height: F64,
) -> Trial fails Problem {
  claim if succeeds and @is_hung_on(capsules, spacing) { result.is_hung_on(capsules, spacing) }
  claim if succeeds {
    is_recut_from(result.pattern, @pattern) and result.error(height) <= 0.025
  }

  claim if succeeds and templates.size == @pattern.pieces.size {
    identical(result.pattern, @pattern) or follows_templates(result.pattern, @pattern, templates)
  }

  stepped = with_steps_in_hem(@pattern)
  var lines = chalk(stepped, templates, @garment.mesh, @garment.cloth.positions, height)
  var best: Trial? = none
  for count, share in corrections {
    if count >= usual_cuts and best is not none { break }

    // A cut that fails is no reason to refuse an earlier one that will do.
    (trial, hems) = {
      match_ends(edit lines)
      @hang_cut(templates, lines, capsules, spacing)
    } catch problem {
      if best is none { fail problem }
      break
    }

    if trial.is_level_at(height) { return trial }

    correct(edit lines, hems.map(edges => trial.copies_of(edges, templates)), height, share)
    if trial.error(height) <= (best?.error(height) else most_uneven) { best = trial }
  }

  // The folds may have fallen better as it was, as they can on a skirt that was leveled before.
  is_best = @error(height) <= (best?.error(height) else most_uneven)
  if is_best and has_smooth_hem(@pattern) { return self }

  best else fail :stays_uneven
}

// Cuts along the lines and hangs the result. Also returns the edges that each line became.
fn Trial.hang_cut(
  self,
  templates: [Size],
  lines: [Hemline],
  capsules: [Capsule],
  spacing: F64,
) -> (Trial, List<List<Edge>>) fails Problem {
  claim if succeeds {
    result.0.is_hung_on(capsules, spacing) and is_recut_from(result.0.pattern, @pattern)
  }

  claim if succeeds and templates.size == @pattern.pieces.size {
    follows_templates(result.0.pattern, @pattern, templates)
  }

  made = recut(@pattern, templates, lines)
  garment = Garment(made.pattern, capsules, spacing) catch problem {
    fail blamed_on_cut(problem, templates, lines)
  }

  (Trial(made.pattern, garment, is_recut: true), made.hems)
}

// The pattern was sound before it was cut along these lines, so this says what they did to it.
fn blamed_on_cut(problem: Problem, templates: [Size], lines: [Hemline]) -> Problem {
  match problem {
    :pin_off_piece(pin) => :cut_takes_pin(pin)
    :crossed_outline(piece)
      if lines.any(line => line.piece == templates[piece] and line.is_lengthened()) =>
        :lengthened_edges_cross(piece)
    :crossed_outline(piece) => :cut_divides_piece(piece)
    else => problem
  }
}

// Returns the points along a template's edges, on each piece that's cut from it.
fn Trial.copies_of(self, edges: [Edge], templates: [Size]) -> Copies {
  var copies = List<List<ClothPoint>>()
  for piece, template in templates {
    if template == edges[0].piece {
      copies.push(@points_along(edges.map(edge => Edge { ..edge, piece })))
    }
  }

  copies
}

// Each edge has to begin where the one before it ends.
fn Trial.points_along(self, edges: [Edge]) -> List<ClothPoint> {
  var vertices = edges.flat_map(edge => vertices_along(edge, @garment.mesh.corners))
  vertices.dedup()
  points = @garment.shape().points
  vertices.map(vertex => points[vertex])
}
