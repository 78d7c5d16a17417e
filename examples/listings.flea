// A stall is a list of listings. The function has its types, but the stall has none yet.
fn total(stall: [{name: Text, price: Int}]) -> Int =
  if empty(stall) then 0 else first(stall).price + total(rest(stall))

let stall = [{name: "lamp", price: 40}, {name: "radio", price: "make an offer"}]
print total([first(stall), {name: "cup", price: 2}])
print total(stall)
