// Endgames of grids that players have reported. No field is closed in any of them.
import fences { Game, Grid }
import ../../samples/openings { fewest_open }

pub fn endgame_a() -> Game {
  Game.replay(Grid { rows: 12, columns: 13 }.map(), [
    0, 1, 2, 6, 9, 10, 11, 14, 16, 17, 19, 21, 24, 26, 31, 32, 34, 35, 36, 39, 40, 41, 43, 46, 49,
    51, 52, 55, 56, 57, 58, 60, 61, 64, 68, 72, 73, 76, 77, 79, 80, 81, 83, 84, 88, 89, 94, 97, 99,
    101, 104, 106, 107, 109, 112, 113, 116, 117, 118, 119, 122, 124, 125, 127, 128, 131, 133, 134,
    135, 137, 142, 143, 150, 152, 154, 155, 157, 158, 161, 162, 166, 167, 172, 174, 177, 178, 181,
    183, 184, 186, 187, 189, 190, 192, 193, 195, 202, 204, 205, 207, 209, 211, 212, 213, 214, 215,
    223, 224, 229, 231, 234, 235, 239, 241, 242, 244, 245, 246, 247, 249, 250, 251, 253, 254, 256,
    258, 262, 265, 269, 270, 273, 274, 275, 277, 279, 280, 281, 282, 283, 285, 286, 292, 296, 298,
    301, 302, 303, 304, 305, 307, 310, 312, 313, 320, 322, 323, 324, 327, 328, 329, 330, 331, 332,
    333, 335,
  ])
}

pub fn endgame_b() -> Game {
  Game.replay(Grid { rows: 10, columns: 16 }.map(), [
    2, 5, 6, 7, 8, 11, 14, 15, 16, 17, 19, 20, 21, 23, 26, 27, 29, 30, 32, 34, 41, 42, 45, 49, 51,
    52, 54, 55, 56, 60, 61, 64, 69, 70, 74, 75, 76, 79, 80, 81, 82, 83, 84, 85, 87, 89, 90, 94, 105,
    108, 109, 110, 111, 112, 113, 114, 115, 116, 118, 119, 120, 122, 123, 125, 130, 133, 134, 137,
    140, 144, 145, 149, 151, 152, 155, 157, 159, 163, 164, 165, 169, 170, 171, 175, 176, 177, 179,
    182, 183, 184, 186, 188, 189, 190, 191, 194, 196, 201, 211, 213, 215, 216, 219, 221, 223, 224,
    225, 227, 229, 231, 234, 235, 236, 237, 238, 242, 245, 249, 252, 256, 259, 260, 261, 263, 264,
    265, 266, 267, 271, 272, 273, 274, 279, 281, 283, 285, 286, 290, 292, 293, 301, 303, 304, 305,
    308, 310, 312, 313, 315, 316, 319, 322, 323, 327, 329, 330, 331, 333, 334, 335, 337, 340, 341,
    342, 344,
  ])
}

pub fn endgame_c() -> Game {
  Game.replay(Grid { rows: 10, columns: 16 }.map(), [
    0, 1, 2, 3, 4, 5, 13, 16, 20, 22, 23, 24, 25, 27, 28, 30, 32, 34, 35, 42, 43, 45, 47, 48, 49,
    50, 52, 53, 54, 55, 57, 58, 61, 64, 72, 73, 76, 77, 82, 85, 86, 87, 89, 91, 92, 95, 96, 98, 99,
    101, 104, 110, 111, 113, 117, 119, 121, 122, 123, 124, 125, 128, 130, 131, 132, 133, 135, 136,
    142, 150, 151, 153, 155, 156, 157, 159, 160, 161, 163, 165, 170, 171, 174, 178, 179, 180, 183,
    184, 185, 186, 189, 191, 193, 195, 198, 204, 205, 208, 209, 210, 213, 214, 216, 217, 218, 220,
    222, 223, 226, 228, 230, 232, 235, 236, 240, 244, 245, 247, 248, 250, 253, 254, 255, 257, 258,
    263, 268, 272, 275, 276, 277, 278, 280, 282, 283, 285, 286, 287, 288, 290, 291, 293, 295, 298,
    300, 306, 312, 313, 317, 320, 321, 323, 325, 326, 328, 330, 331, 332, 334, 335, 336, 338, 340,
    341, 343, 344,
  ])
}

// A 100 by 100 grid with no safe move left.
pub fn endgame_d() -> Game {
  var game = Game.new(Grid { rows: 100, columns: 100 }.map())
  for fence in game.open_fences().sorted_by(fence => fence.pow(3) % 1_000_003) {
    if fewest_open(game, fence) >= 3 { game.draw(fence) }
  }

  game
}
