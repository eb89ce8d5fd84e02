// Draws mannequins, cloth and flat pieces side by side, and saves them as a PNG file.
#pragma once

#include <algorithm>
#include <array>
#include <fstream>

#include "wardrobe.hpp"

class Picture {
 public:
  using Point = drape::Point;
  using Color = drape::Point;  // Red, green and blue, from 0 to 1.

  // The background has a line at every 10 cm of height.
  explicit Picture(int panels) : width(panels * panel_width), colors(width * height), depths(width * height, -1e9) {
    for (int y = 0; y < height; y++) {
      bool is_ruled = y <= floor_row && (floor_row - y) % (scale / 10) < 2;
      Color color = Color{0.95, 0.94, 0.91} * (y > floor_row ? 0.8 : is_ruled ? 0.88 : 1);
      std::fill_n(colors.begin() + y * width, width, color);
    }
  }

  void draw_body(int panel, const std::vector<drape::Capsule> &body) {
    for (const auto &capsule : body) {
      Point from = project(panel, capsule.from), to = project(panel, capsule.to);
      int steps = 1 + int(length(to - from));
      for (int i = 0; i <= steps; i++) draw_ball(from + (to - from) * (double(i) / steps), capsule.radius * scale);
    }
  }

  // `tints` has a color for each triangle.
  void draw_cloth(int panel, const drape::Shape &shape, const std::vector<Color> &tints) {
    std::vector<Point> places, normals(shape.points.size());
    for (const auto &point : shape.points) places.push_back(project(panel, point.at));
    for (const auto &[t] : shape.triangles) {
      Point normal = cross(places[t[2]] - places[t[0]], places[t[1]] - places[t[0]]);
      for (auto corner : t) normals[corner] = normals[corner] + normal;
    }

    for (size_t i = 0; i < shape.triangles.size(); i++) {
      const auto &t = shape.triangles[i].data;
      draw_triangle({places[t[0]], places[t[1]], places[t[2]]},
                    {normals[t[0]], normals[t[1]], normals[t[2]]}, tints[i]);
    }
  }

  // Draws one edge of a flat piece, whose origin is near the top of the panel. It covers the edges
  // that were drawn before it.
  void draw_edge(int panel, const drape::Piece &piece, size_t from, Color color) {
    const drape::Corner &corner = piece.outline[from];
    drape::Flat end = piece.outline[(from + 1) % piece.outline.size()].at;
    auto to_pixel = [&](drape::Flat spot) -> Point {
      return {(panel + 0.5) * panel_width + spot.x * scale, floor_row - (1.3 + spot.y) * scale, 0};
    };

    draw_arc(to_pixel(corner.at), to_pixel(end), corner.bow * scale, color);
  }

  // Each pixel that's saved is the mean of four that were drawn. The file isn't compressed.
  void save(const std::string &path) const {
    std::string zlib = "\x78\x01";
    uint32_t low = 1, high = 0;
    for (int y = 0; y < height; y += 2) {
      std::string row(1, 0);
      for (int at = y * width; at < (y + 1) * width; at += 2) {
        Color sum = colors[at] + colors[at + 1] + colors[at + width] + colors[at + width + 1];
        for (double part : {sum.x, sum.y, sum.z}) row += char(int(std::min(part / 4, 1.0) * 255));
      }

      for (uint8_t byte : row) high = (high + (low = (low + byte) % 65521)) % 65521;
      size_t size = row.size();
      zlib += std::string{char(y + 2 == height), char(size), char(size >> 8), char(~size), char(~size >> 8)} + row;
    }

    std::ofstream file(path, std::ios::binary);
    file << "\x89PNG\r\n\x1a\n"
         << chunk("IHDR" + big_endian(width / 2) + big_endian(height / 2) + std::string{8, 2, 0, 0, 0})
         << chunk("IDAT" + zlib + big_endian(high << 16 | low)) << chunk("IEND");
    if (!file.flush()) throw std::runtime_error("can't write " + path);
  }

 private:
  static constexpr int scale = 700;  // Pixels to a meter.
  static constexpr int panel_width = 760, height = 1260, floor_row = 1210;
  int width;
  std::vector<Color> colors;
  std::vector<double> depths;

  // The view is level, and from a little to the mannequin's right. In it, y is down and z is near.
  static Point project(int panel, Point p) {
    p = wardrobe::turned(p, 0.5);
    return {(panel + 0.5) * panel_width + p.x * scale, floor_row - p.y * scale, p.z * scale};
  }

  void plot(int x, int y, double depth, Point normal, Color color) {
    if (x < 0 || x >= width || y < 0 || y >= height || depth <= depths[y * width + x]) return;
    double light = dot(normal, {-0.55, -0.45, 0.7}) / length(normal);
    depths[y * width + x] = depth;
    colors[y * width + x] = color * (0.3 + 0.8 * std::pow((light + 1) / 2, 2.5));
  }

  // Halves the arc until its parts are dots.
  void draw_arc(Point from, Point to, double bow, Color color) {
    double chord = length(to - from);
    if (chord < 1) {
      for (int y = std::max(int(from.y) - 2, 0); y < std::min(int(from.y) + 2, height); y++) {
        for (int x = std::max(int(from.x) - 2, 0); x < std::min(int(from.x) + 2, width); x++) colors[y * width + x] = color;
      }

      return;
    }

    Point middle = (from + to) * 0.5 + cross({0, 0, 1}, to - from) * (bow / chord);
    double half_bow = length(middle - from) / 2 * std::tan(std::atan(2 * bow / chord) / 2);
    draw_arc(from, middle, half_bow, color);
    draw_arc(middle, to, half_bow, color);
  }

  void draw_ball(Point center, double radius) {
    for (int y = center.y - radius; y <= center.y + radius; y++) {
      for (int x = center.x - radius; x <= center.x + radius; x++) {
        Point offset = {x - center.x, y - center.y, 0};
        if (dot(offset, offset) >= radius * radius) continue;
        offset.z = std::sqrt(radius * radius - dot(offset, offset));
        plot(x, y, center.z + offset.z, offset, {0.85, 0.76, 0.64});
      }
    }
  }

  void draw_triangle(std::array<Point, 3> p, std::array<Point, 3> normals, Color color) {
    double area = cross(p[1] - p[0], p[2] - p[0]).z;
    if (area == 0) return;
    auto [left, right] = std::minmax({p[0].x, p[1].x, p[2].x});
    auto [top, bottom] = std::minmax({p[0].y, p[1].y, p[2].y});
    for (int y = top; y <= bottom; y++) {
      for (int x = left; x <= right; x++) {
        Point pixel = {double(x), double(y), 0};
        double a = cross(p[1] - pixel, p[2] - pixel).z / area, b = cross(p[2] - pixel, p[0] - pixel).z / area;
        double c = 1 - a - b;
        if (a < 0 || b < 0 || c < 0) continue;
        Point normal = normals[0] * a + normals[1] * b + normals[2] * c;
        plot(x, y, p[0].z * a + p[1].z * b + p[2].z * c, area > 0 ? normal * -1 : normal, color);
      }
    }
  }

  static std::string big_endian(uint32_t n) { return {char(n >> 24), char(n >> 16), char(n >> 8), char(n)}; }

  static std::string chunk(const std::string &named) {
    uint32_t crc = ~0u;
    for (uint8_t byte : named) {
      crc ^= byte;
      for (int bit = 0; bit < 8; bit++) crc = crc >> 1 ^ (crc & 1 ? 0xedb88320 : 0);
    }

    return big_endian(named.size() - 4) + named + big_endian(~crc);
  }
};
