// The old script, with no types.
fn asking(item) = if item == "lamp" then 40 else "make an offer"
fn on_sale(rule, item) = rule(asking(item))

// The first function to get them.
fn halve(price: Int) -> Int = price / 2

print halve(asking("lamp"))
print on_sale(halve, "lamp")
print on_sale(halve, "radio")
