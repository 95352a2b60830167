// A parrot, to show newcomers what four plates can make. The plates are in `Ink.all`'s order.
import ../../share/plates { Layer }

pub fn parrot() -> List<Layer> {
  [
    Layer { ink: :cyan, plate: Set.of([28, 29, 35, 36, 37, 43, 44, 45, 46, 54, 62, 63]) },
    Layer {
      ink: :magenta,
      plate: Set.of([2, 3, 4, 10, 12, 18, 19, 20, 26, 27, 34, 46, 54, 62, 63]),
    },
    Layer { ink: :yellow, plate: Set.of([9, 16, 17, 24, 26, 27, 28, 29, 34, 35, 36, 43, 44]) },
    Layer { ink: :black, plate: Set.of([11, 48, 49, 50, 51, 52, 53, 55]) },
  ]
}
