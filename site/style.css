@import "stet/look";
@import "./styles/page.css";
@import "./styles/scene.css";
@import "./styles/sidebar.css";
@import "./styles/timeline.css";

@palette { color: #9c4a26; gray: warm }

:root {
  --radius: 6px;
  --font-size: 14px;
  --font-heading: "Iowan Old Style", "Palatino Linotype", Palatino, "Book Antiqua", Georgia, serif;

  --paper: light-dark(#f4eee2, #1b1916);
  --sheet: light-dark(#fffcf5, #25221e);
  --rule: light-dark(#e2d9c6, #3c372f);

  --steel: light-dark(#56657a, #9aabc2);
  --mortar: #f0b678;
  --mortar-edge: #a8641f;
  --dry: #a9d3c0;
  --dry-edge: #3c7c62;
  --going-up: light-dark(#3f8f4f, #62bd74);
  --coming-down: light-dark(#3b3f4a, #c9cdd8);
  --idle: light-dark(#fbdc5e, #b99a1c);
  --closed: light-dark(#7c4fa8, #b994e0);
  --frost: light-dark(#e1edf7, #232f3d);
  --alarm: light-dark(#c2261d, #ff7b70);
}
