// Runs a compiled program, and charges each operation as it goes.
part builtins, clashes, forks, items, loops, maps

import random
import ./answers
import ./code { Builtin, Op, Program }
import ./cost { Operation }
import ./graph { Graph }
import ./heap { Heap }
import ./key_index { Key }
import ./lexer { Mistake }
import ./meter { Meter }
import ./operators { Arithmetic, Comparison }
import ./races { Access, Branches, Clash }
import ./values { Id, Value }

// The run was stopped at this line, because it would have passed its limit on work.
pub data OutOfWork { line: Size, max_work: Int }

pub data Outcome {
  answer: Value,
  heap: Heap,
  meter: Meter,
  graph: Graph?,
  input_words: Size,
  peak_words: Size,
}

// What a caller goes back to when its call returns.
data Frame { base: Size, resume_at: Size, call_words: Size }

type Machine {
  program: read Program,
  meter: Meter,
  stack: List<Value>,
  graph: Graph?,
  heap: Heap,
  frames: List<Frame> = [],
  branches: Branches = Branches(),
  call_words: Size = 0,  // The memory that the calls in progress count as.
  base: Size = 0,        // Where the current call's slots start.
  at: Size = 0,
  line: Size = 0,
}

// Calls one function. It can't reach a clock, a file or a source of randomness, so its costs depend
// on its parameters alone.
pub fn run(
  program: Program,
  function: Size,
  take heap: Heap,
  arguments: [Value],
  max_work: Int,
  wants_graph: Bool = false,  // A graph takes memory for every branch, unlike the meter.
) -> Outcome uses nothing {
  require arguments.size == program.functions[function].parameters

  input_words = heap.restart(arguments)

  // The first copy of the arguments is the caller's, which holds on to the input until the end.
  var machine = Machine {
    program,
    heap,
    meter: Meter(program.last_line, max_work),
    stack: arguments + arguments,
    graph: if wants_graph { Graph() } else { none },
  }

  machine.enter(function)
  while not machine.frames.is_empty() {
    instruction = program.instructions[machine.at]
    machine.at += 1
    machine.line = instruction.line
    machine.execute(instruction.op)
  }

  peak_words = machine.heap.peak_words(machine.stack)
  Outcome {
    answer: machine.top(),
    heap: take machine.heap,
    meter: take machine.meter,
    graph: take machine.graph,
    input_words,
    peak_words,
  }
}

// A list cell, or a map's room for a key, takes the most words for one step of work, which is 2.
spec fn Machine.unpaid_words(self) -> Int { @heap.words - 2 * @meter.work }

// Just this many steps were charged, and they all went on the chain.
spec fn Machine.has_paid(self, before: Meter, steps: Int) -> Bool {
  @meter.work == before.work + steps and @meter.chain == before.chain + steps
}

inline fn Machine.execute(edit self, op: Op) {
  // Nothing is made or copied for free.
  claim if succeeds { @unpaid_words() <= (old self).unpaid_words() }

  match op {
    :number(number) => @stack.push(:number(number))
    :truth(truth) => @stack.push(:truth(truth))
    :nil => @stack.push(:nil)
    :load(slot) => @stack.push(@stack[@base + slot])
    :store(slot) => {
      @charge(:assignment)
      value = @pop()
      @overwrite(@base + slot, value)
    }
    :declare => @charge(:assignment)
    :discard(count) => @discard(count)
    :negate => {
      number = @pop_number()
      @calculate(:subtract, 0, number)
    }
    :invert => {
      @charge(:logic)
      truth = @truth(@pop())
      @stack.push(:truth(not truth))
    }
    :calculate(operator) => {
      right = @pop_number()
      left = @pop_number()
      @calculate(operator, left, right)
    }
    :compare(comparison) => @compare(comparison)
    :short_circuit(on, target) => {
      @charge(:logic)
      if @truth(@top()) == on { @at = target } else { @discard(1) }
    }
    :check_truth => _ = @truth(@top())
    :jump(target) => @at = target
    :jump_unless(target) => {
      @charge(:test)
      if not @truth(@pop()) { @at = target }
    }
    :next_number(exit) => {
      @charge(:test)
      @next_number(exit)
    }
    :next_item(exit) => @next_item(exit)
    :literal(count, is_list) => @literal(count, is_list)
    :get_item => @get_item()
    :set_item => @set_item()
    :repeat_place => for _ in 0..2 { @stack.push(@stack[@stack.size - 2]) }
    :call(function) => {
      @charge(:call, @program.functions[function].parameters)
      @enter(function)
    }
    :builtin(builtin, is_marked) => @builtin(builtin, is_marked)
    :leave => @leave()
    :fork(branches) => @fork(branches)
    :fork_over_range => @fork(@range_size())
    :next_branch(exit) => @next_number(exit)
    :fork_over_items => @fork_over_items()
    :next_item_branch(exit) => @next_item_branch(exit)
    :end_branch => @end_branch()
    :join => @join()
  }
}

inline fn Machine.charge(
  edit self,
  operation: Operation,
  items: Size = 0,
  is_marked: Bool = false,
) {
  price = cost.price(operation, items, is_marked)
  if not @meter.charge(@line, price) { fail OutOfWork { line: @line, max_work: @meter.max_work } }
  if edit @graph is some(graph) { graph.add(@line, price) }
}

fn Machine.calculate(edit self, operator: Arithmetic, left: Int, right: Int) {
  @charge(:arithmetic)
  answer = operator.apply(left, right) else {
    problem = if right == 0 { "divides by zero" } else { "doesn't fit in 64 bits" }
    fail @mistake("{left} {operator.symbol} {right} {problem}")
  }

  @stack.push(:number(answer))
}

fn Machine.compare(edit self, comparison: Comparison) {
  @charge(:comparison)
  right = @pop()
  left = @pop()
  holds = match (left, right) {
    (:number(a), :number(b)) => comparison.holds(a, b)
    (:truth(_), :truth(_)) | (:nil, _) | (_, :nil) if comparison is :equal | :unequal =>
      (left == right) == (comparison is :equal)
    else => fail @mistake(
      "`{comparison.symbol}` can't compare {left.description()} with {right.description()}"
    )
  }

  @stack.push(:truth(holds))
}

// `a[i]` and `m[k]` compile to the same instructions, so these tell them apart.
fn Machine.get_item(edit self) {
  subscript = @pop()
  target = @pop()
  if target is :map(map) { return @stack.push(@read_entry(map, subscript)) }
  @stack.push(@load_item(target, subscript))
}

fn Machine.set_item(edit self) {
  value = @pop()
  subscript = @pop()
  target = @pop()
  if target is :map(map) { return @write_entry(map, subscript, value) }
  @store_item(target, subscript, value)
}

// The function's arguments are on the stack, where they become its first slots.
fn Machine.enter(edit self, index: Size) {
  function = @program.functions[index]
  @frames.push(Frame { base: @base, resume_at: @at, call_words: @call_words })
  @base = @stack.size - function.parameters
  @at = function.start
  @call_words += 1 + function.variables
  @heap.sample(@call_words, @stack)
}

fn Machine.leave(edit self) {
  @replace_top(@stack.size - @base, @top())
  frame = @frames.pop() else panic("only a call can return")
  @base = frame.base
  @at = frame.resume_at
  @call_words = frame.call_words
}

fn Machine.top(self) -> Value { @stack[@stack.size - 1] }

// Values only leave the stack through this and `overwrite`, since the heap has to be told.
inline fn Machine.pop(edit self) -> Value {
  value = @stack.pop() else panic("the compiler pushes each operand")
  @heap.release(value)
  value
}

inline fn Machine.overwrite(edit self, slot: Size, value: Value) {
  @heap.release(@stack[slot])
  @stack[slot] = value
}

inline fn Machine.pop_number(edit self) -> Int { @number(@pop()) }

fn Machine.discard(edit self, count: Size) {
  for _ in 0..count { _ = @pop() }
}

fn Machine.replace_top(edit self, count: Size, value: Value) {
  @discard(count)
  @stack.push(value)
}

// Ends an operation that may have allocated. Its operands count as reachable until it's done.
fn Machine.give(edit self, operands: Size, made: Value) {
  @stack.push(made)
  @heap.sample(@call_words, @stack)
  @replace_top(operands + 1, made)
}

inline fn Machine.number(self, value: Value) -> Int {
  :number(number) = value else fail @wrong_kind("a number", value)
  number
}

inline fn Machine.truth(self, value: Value) -> Bool {
  :truth(truth) = value else fail @wrong_kind("true or false", value)
  truth
}

fn Machine.wrong_kind(self, wanted: Str, found: Value) -> Mistake {
  @mistake("expected {wanted}, but found {found.description()}")
}

fn Machine.mistake(self, message: Str) -> Mistake { Mistake { line: @line, message } }
