// A drawing of a slice of pie on its plate.
import ../../share/pie { Flavor }

type Topping = lattice | lid | meringue | cream | nuts

data Recipe { filling: Literal, top: Literal, topping: Topping }

table recipe_for(flavor: Flavor) -> Recipe {
  :cherry     => Recipe { filling: "#a3122a", top: "#c81e3a", topping: :lattice }
  :apple      => Recipe { filling: "#d9b04e", top: "#e9b66b", topping: :lid }
  :blueberry  => Recipe { filling: "#3a2f7d", top: "#4d42a3", topping: :lattice }
  :lemon      => Recipe { filling: "#f6d02f", top: "#f7e3bd", topping: :meringue }
  :lime       => Recipe { filling: "#a9cb5f", top: "#c5e085", topping: :cream }
  :pumpkin    => Recipe { filling: "#d66f1d", top: "#bf5a17", topping: :cream }
  :pecan      => Recipe { filling: "#9a5a23", top: "#b06d2e", topping: :nuts }
  :chocolate  => Recipe { filling: "#45231a", top: "#603425", topping: :meringue }
  :strawberry => Recipe { filling: "#ee7f9b", top: "#f8a9bc", topping: :cream }
  :peach      => Recipe { filling: "#f08a3c", top: "#e8702f", topping: :lattice }
}

const crust = "#dc9f55"
const pale_crust = "#f0c582"

pub view SliceArt(flavor: Flavor, ...svg) {
  recipe = recipe_for(flavor)

  <svg viewBox="0 0 120 82" role="img" aria-label={flavor.title} ...>
    <ellipse cx="60" cy="68" rx="57" ry="13" fill="#00000026"/>
    <ellipse cx="60" cy="65" rx="58" ry="13" fill="#fffdf8"/>
    <ellipse cx="60" cy="65" rx="53" ry="10.5" fill="none" stroke="#2f7d6d" stroke-width="1.2"/>
    <path d="M12 42 106 38 101 66 14 65Z" fill={recipe.filling}/>
    if recipe.topping is :lattice | :lid | :nuts {
      for i in 0..7 {
        <circle cx={23 + i * 11} cy={49 + i % 2 * 6} r="4.2" fill="#ffffff2e"/>
      }
    }
    <path d="M12 42 84 16Q101 22 106 38Z" fill={recipe.top}/>
    <path
      d="M16 64 99 65 104 40"
      fill="none"
      stroke={crust}
      stroke-width="6"
      stroke-linecap="round"
      stroke-linejoin="round"
    />
    <ToppingArt topping={recipe.topping}/>
    for (x, y) in [(85, 17), (92, 20), (98, 25), (102, 31), (105, 38)] key x {
      <circle cx={x} cy={y} r="5.4" fill={pale_crust} stroke={crust} stroke-width="1.4"/>
    }
  </svg>
}

view ToppingArt(topping: Topping) {
  <g stroke-linecap="round">
    match topping {
      :lattice => <path
        d="M13 42 84 17M43 40 91 24M72 39 98 30M34 35 40 40M50 29 61 39M66 23 82 38"
        stroke={pale_crust}
        stroke-width="3.6"
      />
      :lid => {
        <path d="M14 42 104 38" stroke={pale_crust} stroke-width="5"/>
        <path d="M50 34 59 32M66 28 76 25M72 33 84 32" stroke="#96591f" stroke-width="2.2"/>
      }
      :meringue => {
        <path d="M15 43 100 40" stroke="#fffaf0" stroke-width="7"/>
        for (x, y) in [(74, 26), (56, 32), (34, 40), (58, 41), (82, 39)] key x {
          <Dollop x={x} y={y}/>
        }
      }
      :cream => <Dollop x={74} y={33}/>
      :nuts => {
        for (x, y) in [(38, 37), (53, 32), (60, 37), (69, 27), (77, 34), (83, 24), (92, 33)] key x {
          <ellipse cx={x} cy={y} rx="7" ry="3.2" fill="#5f2d12"/>
          <path d="M{x - 4} {y}h8" stroke="#a8622a"/>
        }
      }
    }
  </g>
}

view Dollop(x: Int, y: Int) {
  <path
    d="M{x} {y}c-15 0-13-10-6-12c4-1 7-3 7-8c3 3 2 7 6 8c7 2 8 12-7 12Z"
    fill="#fffaf0"
    stroke="#dfbd8a"
  />
}
