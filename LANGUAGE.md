# The language

A solution is a file of functions, and a run starts with the one called `solve`.

```
# Adds up an array by halves.
fn solve(xs) { return sum(xs, 0, len(xs)) }

fn sum(xs, low, high) {
  if high == low { return 0 }
  if high - low == 1 { return xs[low] }
  let middle = (low + high) / 2
  let left, right = par(sum(xs, low, middle), sum(xs, middle, high))
  return left + right
}
```

The answer is what `solve` returns. But if `solve` itself has no `return` with a value anywhere in its text, and is given an array or a map, it works **in place**: its answer is that array or map, as the caller finds it afterwards. With several, it's an array of them, in order. Assigning to a parameter doesn't change what the caller has. `return nil` and `return helper(xs)` both have a value.

## Values
- **Whole numbers** have 64 bits. `/` rounds down, and `%` goes with it, so `-1 % 5` is 4. Overflow and division by zero stop the run.
- **`true` and `false`** are the only values that a condition accepts.
- **Arrays**, such as `[1, 2, 3]`, are indexed from 0 and changed in place. Passing or assigning one shares it, and never copies it.
- **Lists**, such as `list(1, 2, 3)`, are linked cells that never change, so lists can share their tails.
- **Maps**, made by `map()`, hold a value of any kind under each key. Like arrays, they're shared and changed in place.
- **`nil`** is the empty list, and is what a function gives if it doesn't return anything else.

From the loosest to the tightest, the operators are `or`, `and`, `not`, the comparisons, `+ -`, `* / %`, a leading `-`, and `a[i]`. `and` and `or` skip a right side that can't matter. `==` and `!=` compare two numbers, two truth values, or anything with `nil`. To compare two arrays or maps, write the loop, and pay for it.

## Statements
A statement ends at a `;` or at the end of its line, unless that's inside brackets or after an operator. `#` starts a comment.

| Statement | Meaning |
|-|-|
| `let x = v` | Declares a variable until the end of its block. It can't hide another. |
| `x = v`, `a[i] = v` | Assigns. There are also `+=`, `-=` and `*=`. |
| `if c { … } else if d { … } else { … }` | |
| `while c { … }` | `break` and `continue` work in this and in `for`. |
| `for i in low..high { … }` | Counts from `low` to just below `high`. |
| `for x in items { … }` | Goes over an array or a list. For a map, go over `keys(m)`. |
| `return v`, `return` | |
| `f(a, b)` | Calls a function, and drops its result. |

## Running in parallel
| Write | To |
|-|-|
| `par(f(a), g(b))` | Run two or more calls, or other expressions, in parallel. |
| `let x, y = par(f(a), g(b))` | Do that, and keep their results. |
| `par for i in low..high { … }` | Run every turn in parallel. A turn can't `break`, `return` or assign to an outer variable. |
| `par for x in items { … }` | Do the same with a turn for each item of an array or a list. For a map, go over `keys(m)`. |
| `par slice(a, low, high)` | Let `array`, `range`, `slice`, `concat` or `reverse` fill its new array in parallel. |

What follows a `par` waits for all of its branches. `par(f(a), g(b))` holds each result until then, even if you don't keep it, so the results all count toward peak memory. Branches may read the same items of an array, and may change different ones. But if one changes an item that another reads or changes, the run stops and names both lines. `push` and `pop` count as changing the whole array.

In `par for row in grid { … }`, `grid` is worked out once, before any turn, and nothing is copied. Each turn has its own `row`, and assigning to that doesn't change `grid`. A turn is handed its item for free, but that counts as reading it, so no turn may change another's item of `grid`. A list has to be walked one cell at a time before its turns start, so its whole length goes on the chain, where an array adds only the number of binary digits in its length.

Branches may also read the same map, and replace the values of different keys. Replacing a value clashes with a branch that reads or replaces that value, but not with `has`, `len` or `keys`. Adding a key, or any `remove`, even of a missing key, changes the whole map.

## Built-in functions
Your own function hides a built-in of the same name.

| Call | Gives |
|-|-|
| `min(a, b)`, `max(a, b)`, `abs(a)` | |
| `len(x)` | The number of items in an array or a list, or of keys in a map. |
| `array(n, v)` | An array of `n` items that are all `v`. If `v` is an array, they all share it. |
| `range(n)` | The array `[0, 1, …, n - 1]`. |
| `push(a, v)`, `pop(a)` | Adds an array's last item, or removes and returns it. |
| `slice(a, low, high)` | A new array of the items from `low` to just below `high`. |
| `concat(x, y)` | A new array from two arrays, or a list from two lists, which shares the second. |
| `reverse(x)` | A new array or list. |
| `cons(v, l)`, `head(l)`, `tail(l)` | A list with `v` in front, a list's first item, and the rest of it. |
| `to_list(a)`, `to_array(l)` | A copy of the other kind. |
| `random(n, below, seed)` | An array of `n` numbers from 0 to just below `below`. |
| `shuffle(a, seed)` | A new array in another order. A seed always gives the same result. |

## Maps
A key is a whole number, or a list of whole numbers, which may be `nil`. Lists with the same items are the same key, but `1` and `list(1)` differ. Any other key stops the run. There are no lucky or unlucky keys: the costs are the same whichever numbers they hold.

| Write | To |
|-|-|
| `map()` | Make an empty map, which has no room yet. |
| `m[k] = v` | Add a key, or replace its value. |
| `m[k]` | Read a key's value. A missing key stops the run. `m[k] += v`, `-=` and `*=` read and then write, and pay for both. |
| `has(m, k)` | Ask whether the key is there. |
| `get(m, k, fallback)` | Read the key's value, or else get the fallback. This adds nothing. |
| `remove(m, k)` | Remove the key if it's there. This gives `nil`. |
| `keys(m)` | Make a new array of the keys, in the order that they were added. Replacing a value keeps its key's place, and a key that's removed and added again goes last. |

A map is printed as `{3: 1, list(1, 2): true}`, in its keys' order. Two answers agree if their maps have the same keys with the same values, in any order.

## Costs
**Work** is the sum of all the charges. The **chain** is the longest run of steps that each have to wait for the one before, which is often called the span. **Peak memory** is the most that's reachable at one time, with branches run one at a time from left to right. It includes the input, which the caller holds on to.

```
operation                         work                              chain
+ - * / % min max abs             1                                 1
== != < <= > >=                   1                                 1
and or not                        1                                 1
let x = v, x = v                  1                                 1
each test of if, while or for     1                                 1
f(a, b)                           1 + k arguments                   1 + k
par(a, b), par for                1 + k branches                    1 + bits(k)
par for over a list               1 + k items walked                1 + k
[a, b], list(a, b)                1 + k items                       1 + k
a[i], a[i] = v                    1                                 1
len(array)                        1                                 1
push(array, v)                    1 + k items copied, if it's full  1 + k
pop(array)                        1                                 1
array(n, v), range(n)             1 + k items made                  1 + k, or 1 + bits(k) after par
slice, concat, reverse of arrays  1 + k items copied                1 + k, or 1 + bits(k) after par
cons head tail                    1                                 1
len(list)                         1 + k items walked                1 + k
concat(list, list)                1 + k items of the first list     1 + k
reverse(list), to_list, to_array  1 + k items copied                1 + k
random shuffle                    1 + k items made                  1 + k
map(), len(map)                   1                                 1
m[key], has, get, remove          1 + k items of a list key         1 + k
m[key] = v                        1 + k list items and keys moved   1 + k
keys(map)                         1 + k keys                        1 + k

bits(k) is the number of binary digits in k, which is 10 for 1,000 and 0 for 0.
Parallel branches add all their work, but only the longest of their chains.
A map pays for each item of a list key, found or not, and nothing extra for a number key.
Numbers, reading a variable, return, break and continue are free.

Memory is counted in words, for as long as the program can reach them:
  an array   1, plus 1 for each item that it has room for
  a list     2 for each cell, however many lists share it
  a map      1, plus 2 for each key that it has room for
  a call     1, plus 1 for each parameter and variable that its function declares
A push onto a full array doubles its room, or gives an empty one room for 1.
Adding a key to a full map does the same, and pays to move each key that's already there.
Replacing a value never grows a map. Removing a key frees a place, and keeps the room.
A map keeps its values reachable, and the very list that each key was added with.
```

`x += v` costs the same as `x = x + v`. A loop also pays for the test that ends it, but the turns of a `par for` are paid for by its branches. The first call of `solve` is free, and so is making its input.
