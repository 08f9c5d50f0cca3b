import ./plan
import ./samples { design_of, mm, rectangle }

// The roll's lower edge is 1,200 mm down the page, and the turned name's center is 20 mm above it.
test "a turned panel's name is turned about its own center" {
  sail = Sail(design_of([rectangle("a", 120, 60)], []))
  var entries = plan.make(sail)
  expect not picture(sail, entries).contains("rotate")
  entries[0].place = Place { start: 10 * mm, is_turned: true }
  name = picture(sail, entries).lines().first_where(line => line.contains(">a<")) else ""
  expect name.starts_with(`<text x="70.000" y="1185.000" `)
  expect name.contains(` transform="rotate(180 70.000 1180.000)">`)
}
