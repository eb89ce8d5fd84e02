// Tries each sample skirt on the mannequin, and saves a picture of it standing, in the middle of a
// turn, and with a leg lifted. Cloth that's too tight is red. It also levels the hem of one skirt,
// and saves a picture of its flat pieces, with the old hem in blue and the new one in orange.
#include <cstdio>
#include <filesystem>

#include "picture.hpp"

using namespace wardrobe;

namespace {

constexpr double frame = 1.0 / 60;

struct Sample {
  std::string name;
  Pattern pattern;
  Picture::Color color;
  std::optional<double> level_at = {};  // If it has a height, it's leveled and not tried on.
};

// Goes from 0 to 1, starting and stopping gently.
double ease(double t) { return t * t * (3 - 2 * t); }

void report(const TightPlace &place) {
  std::printf("    piece %d is tight from %.0f to %.0f cm up, by as much as %.0f%% near the %s\n",
              int(place.piece), 100 * place.lowest, 100 * place.highest, 100 * place.stretch,
              part_names[place.capsule.value()]);
}

void show(Picture &picture, int panel, const char *title, const Garment &garment, Picture::Color color) {
  const char *states[] = {"moving", "settled", "caught on the body"};
  Hem hem = garment.hem().value();
  std::printf("  %s (%s): hem %.1f to %.1f cm above the floor\n", title, states[int(garment.state())],
              100 * hem.lowest, 100 * hem.highest);

  Shape shape = garment.shape();
  std::vector<Picture::Color> tints(shape.triangles.size(), color);
  for (const TightPlace &place : garment.tight_places()) {
    report(place);
    for (auto triangle : place.triangles) tints[triangle] = {0.95, 0.15, 0.10};
  }

  picture.draw_body(panel, garment.body());
  picture.draw_cloth(panel, shape, tints);
}

void try_on(const Sample &sample, const std::filesystem::path &folder) {
  std::string path = (folder / (sample.name + ".png")).string();
  std::printf("%s\n", path.c_str());

  Picture picture(3);
  Garment garment(sample.pattern, mannequin);
  garment.settle();
  show(picture, 0, "standing", garment, sample.color);

  for (int i = 1; i <= 90; i++) {
    garment.step(pose(2 * pi * ease(i / 90.0), 0), frame);
    if (i == 55) show(picture, 1, "turning", garment, sample.color);
  }

  for (int i = 1; i <= 60; i++) garment.step(pose(0, pi / 3 * ease(i / 60.0)), frame);
  garment.settle();
  show(picture, 2, "leg lifted", garment, sample.color);
  picture.save(path);
}

void draw_flat(Picture &picture, const Pattern &pattern, Picture::Color side_color, Picture::Color hem_color) {
  for (size_t piece = 0; piece < pattern.pieces.size(); piece++) {
    for (size_t from = 0; from < pattern.pieces[piece].outline.size(); from++) {
      picture.draw_edge(piece, pattern.pieces[piece], from, side_color);
    }
  }

  // These hems all run the way that their outlines do.
  for (Edge edge : pattern.hem) picture.draw_edge(edge.piece, pattern.pieces[edge.piece], edge.from, hem_color);
}

void level(const Sample &sample, const std::filesystem::path &folder) {
  std::string path = (folder / (sample.name + ".png")).string();
  std::printf("%s\n", path.c_str());

  Leveled leveled = level_hem(sample.pattern, mannequin, drape_usual_spacing, *sample.level_at);
  std::printf("  leveled for %.0f cm: hem %.1f to %.1f cm above the floor\n", 100 * *sample.level_at,
              100 * leveled.lowest, 100 * leveled.highest);
  for (const TightPlace &place : leveled.tight_places) report(place);

  Picture picture(sample.pattern.pieces.size());
  draw_flat(picture, sample.pattern, {0.65, 0.65, 0.65}, {0.20, 0.40, 0.85});
  draw_flat(picture, leveled.pattern, {0.15, 0.15, 0.15}, {0.95, 0.45, 0.05});
  picture.save(path);
}

}  // namespace

int main(int argc, char **argv) try {
  const Sample samples[] = {
      {"flared-wool", flared_skirt(wool), {0.30, 0.50, 0.42}},
      {"flared-silk", flared_skirt(silk), {0.55, 0.60, 0.90}},
      {"gathered-silk", gathered_skirt(silk), {0.90, 0.78, 0.40}},
      {"straight-wool", straight_skirt(wool, 0.73, 1.06, 1.06), {0.45, 0.50, 0.60}},
      {"too-small-wool", straight_skirt(wool, 0.73, 0.90, 1.00), {0.45, 0.50, 0.60}},
      {"leveled-wool", straight_skirt(wool, 0.73, 1.20, 2.00), {}, 0.55},
  };

  std::vector<Sample> chosen;
  for (const Sample &sample : samples) {
    if (argc == 2 || (argc == 3 && sample.name == argv[2])) chosen.push_back(sample);
  }

  if (chosen.empty()) {
    std::fprintf(stderr, "usage: viewer FOLDER [SKIRT], where the skirts are:\n");
    for (const Sample &sample : samples) std::fprintf(stderr, "  %s\n", sample.name.c_str());
    return 2;
  }

  std::filesystem::create_directories(argv[1]);
  for (const Sample &sample : chosen) (sample.level_at ? level : try_on)(sample, argv[1]);
} catch (const std::exception &error) {
  std::fprintf(stderr, "viewer: %s\n", error.what());
  return 1;
}
