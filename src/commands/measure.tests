import server/scenarios
import ./tool { measure, printed }

test "measure ranks lines of every rate, by their work and by their chain" with scenarios {
  mixed = `
    fn solve(n) {
      let k = n
      while k > 1 { k = k / 2 }
      par for i in 0..n {
        range(n)
      }
      for i in 0..n { k += 1 }
      return k
    }
    `
  expected = """
           n       work  chain  peak memory  beyond input
          32      1,209    160           38            38
          64      4,445    293           70            70
         128     17,057    554          134           134
         256     66,853  1,071          262           262
         512    264,745  2,100          518           518
       1,024  1,053,741  4,153        1,030         1,030
    estimate       ~n^2     ~n           ~n            ~n

    Lines whose work grows fastest, with their costs at n = 1,024:
    line  estimate       work  share  source
       5  ~n^2      1,049,600   100%  range(n)
       7  ~n            3,073    <1%  for i in 0..n \{ k += 1 }
       4  ~n            1,025    <1%  par for i in 0..n \{
       3  ~log n           42    <1%  while k > 1 \{ k = k / 2 }
       2  ~1                1    <1%  let k = n

    Lines whose chain grows fastest, with their costs at n = 1,024:
    line  estimate  chain  share  source
       7  ~n        3,073    74%  for i in 0..n \{ k += 1 }
       5  ~n        1,025    25%  range(n)
       3  ~log n       42     1%  while k > 1 \{ k = k / 2 }
       4  ~log n       12    <1%  par for i in 0..n \{
       2  ~1            1    <1%  let k = n

    ~ marks an estimate from the largest sizes that were run. It isn't a proof.

    """
  expect measure(mixed, "-i n --sizes 32,64,128,256,512,1024") == printed(expected)
}

test "three calls on half the size are ~n^1.6" with scenarios {
  thirds = `
    fn solve(n) {
      if n == 1 { return 1 }
      let a, b, c = par(solve(n / 2), solve(n / 2), solve(n / 2))
      return a + b + c
    }
    `
  expected = """
           n     work   chain  peak memory  beyond input
          32    2,906      67           30            30
          64    8,738      80           35            35
         128   26,234      93           40            40
         256   78,722     106           45            45
         512  236,186     119           50            50
       1,024  708,578     132           55            55
    estimate   ~n^1.6  ~log n       ~log n        ~log n

    ~ marks an estimate from the largest sizes that were run. It isn't a proof.

    """
  expect measure(thirds, "-i n --sizes 32,64,128,256,512,1024 --lines 0") == printed(expected)
}

test "at close sizes, a loop of n / 3 turns is ~n, and level costs are unclear" with scenarios {
  third = `
    fn solve(n) {
      let t = 0
      for i in 0..n / 3 { t += i }
      return t
    }
    `
  expected = """
           n   work  chain  peak memory  beyond input
       1,000  1,002  1,002            4             4
       1,100  1,101  1,101            4             4
       1,200  1,203  1,203            4             4
       1,300  1,302  1,302            4             4
       1,400  1,401  1,401            4             4
       1,500  1,503  1,503            4             4
    estimate     ~n     ~n      unclear       unclear

    Lines whose work grows fastest, with their costs at n = 1,500:
    line  estimate   work  share  source
       3  ~n        1,502   100%  for i in 0..n / 3 \{ t += i }
       2  unclear       1    <1%  let t = 0

    ~ marks an estimate from the largest sizes that were run. It isn't a proof.

    """
  expect measure(third, "-i n --sizes 1000,1100,1200,1300,1400,1500") == printed(expected)
}
