"""Turns Python's ast into the tree of syntax.stet. The designer's code is never run."""
import ast
import builtins
import importlib.util
import itertools
import symtable
import warnings

from stet import (Action, Arithmetic, Clause, Collection, Comparison, Expression, Form, Function, InvalidPython,
                  Logic, Loop, Method, Parameter, Script, Span, Statement, Target, Unary)

# The compiler's advice on style would land in the command's own output.
warnings.simplefilter("ignore")

ARITHMETIC = {
    ast.Add: Arithmetic.add, ast.Sub: Arithmetic.subtract, ast.Mult: Arithmetic.multiply,
    ast.FloorDiv: Arithmetic.divide, ast.Mod: Arithmetic.remainder, ast.Pow: Arithmetic.power,
    ast.LShift: Arithmetic.shift_left, ast.RShift: Arithmetic.shift_right,
    ast.BitAnd: Arithmetic.bit_and, ast.BitOr: Arithmetic.bit_or, ast.BitXor: Arithmetic.bit_xor,
}
COMPARISONS = {
    ast.Eq: Comparison.equal, ast.NotEq: Comparison.unequal, ast.Lt: Comparison.less,
    ast.LtE: Comparison.at_most, ast.Gt: Comparison.greater, ast.GtE: Comparison.at_least,
    ast.In: Comparison.inside, ast.NotIn: Comparison.outside,
}
UNARY = {ast.UAdd: Unary.plus, ast.USub: Unary.minus, ast.Invert: Unary.invert, ast.Not: Unary.logical_not}
COLLECTIONS = {ast.List: Collection.list, ast.Tuple: Collection.tuple, ast.Set: Collection.set}
METHODS = {"split": Method.split, "splitlines": Method.splitlines, "strip": Method.strip}
BUILTINS = [name for name in dir(builtins) if not name.startswith("_")] + ["__import__"]


def parse(file: bytes) -> Script:
    try:
        source = importlib.util.decode_source(file)
        tree = ast.parse(source)
        # Some mistakes, such as a `return` outside a function, are only found by compiling.
        compile(source, "pattern", "exec", dont_inherit=True)
        imported = [each for node in tree.body for each in (node.orelse if is_main_block(node) else [node])]
        reader = Reader(source, renamings(imported) if any(map(is_main_block, tree.body)) else set())
        top_level = reader.block(imported)
        reader.finish()
        return Script(source, reader.all_expressions, reader.all_blocks, top_level, BUILTINS)
    except SyntaxError as error:
        raise InvalidPython(error.lineno or None, printable(error.msg))
    except (ValueError, LookupError) as error:  # The bytes aren't text in the file's encoding.
        raise InvalidPython(None, printable(str(error)))
    except (RecursionError, MemoryError):
        raise InvalidPython(None, "the code is nested too deeply")


def printable(text):
    return text.encode(errors="replace").decode()


def is_main_block(node):
    match node:
        case ast.If(ast.Compare(ast.Name("__name__"), [ast.Eq()], [ast.Constant("__main__")])):
            return True
    return False


def renamings(top_level):
    """The statements that give the file's `__name__` a value, so that importing it may run the main block."""
    statements = list(top_level)
    for node in statements:
        if isinstance(node, (ast.If, ast.For)):
            statements += node.body + node.orelse
    return {node for node in statements if "__name__" in bound_names(node)}


def bound_names(statement):
    match statement:
        case ast.FunctionDef(name):
            return [name]
        case ast.Import(names) | ast.ImportFrom(_, names):
            return [each.asname or each.name.partition(".")[0] for each in names]
        case ast.Assign(targets):
            return [name for target in targets for name in stored_names(target)]
        case ast.AnnAssign(target) | ast.AugAssign(target) | ast.For(target):
            return stored_names(target)
    return []


def stored_names(target):
    return [part.id for part in ast.walk(target) if isinstance(part, ast.Name) and isinstance(part.ctx, ast.Store)]


def contains(node, *kinds):
    return node is not None and any(isinstance(part, kinds) for part in ast.walk(node))


def has_effects(annotation):
    return contains(annotation, ast.Call, ast.NamedExpr)


def has_format(part):
    return isinstance(part, ast.FormattedValue) and bool(part.format_spec and part.format_spec.values)


def mend_places(f_string):
    """Python 3.11 misplaces a string of several lines inside a field, so the whole f-string stands for that field."""
    for field in f_string.values:
        inside = list(ast.walk(field.value)) if isinstance(field, ast.FormattedValue) else []
        if any(isinstance(node, (ast.Constant, ast.JoinedStr)) and node.end_lineno > node.lineno for node in inside):
            for node in inside:
                ast.copy_location(node, f_string)


def is_target(node, may_have_items=False):
    match node:
        case ast.Subscript(_, index):
            return may_have_items and not isinstance(index, ast.Slice)
        case ast.Tuple(items) | ast.List(items):
            return bool(items) and all(is_target(item, may_have_items) for item in items)
    return isinstance(node, ast.Name)


class Reader:
    """Gives each block and expression its id at once, and reads it later, so that deep code takes no recursion."""

    def __init__(self, source, renamings):
        self.renamings = renamings
        sizes = (len(line.encode()) + 1 for line in source.split("\n"))
        self.line_starts = [0, *itertools.accumulate(sizes)]
        self.all_expressions = []
        self.all_blocks = []
        self.unread = []
        scopes = symtable.symtable(source, "pattern", "exec").get_children()
        self.locals = {(scope.get_name(), scope.get_lineno()): list(scope.get_locals())
                       for scope in scopes if isinstance(scope, symtable.Function)}

    def reserve(self, items, read):
        self.unread.append((items, len(items), read))
        items.append(None)
        return len(items) - 1

    def finish(self):
        while self.unread:
            items, at, read = self.unread.pop()
            items[at] = read()

    def span(self, first, last=None):
        last = last or first
        start = self.line_starts[first.lineno - 1] + first.col_offset
        return Span(first.lineno, start, self.line_starts[last.end_lineno - 1] + last.end_col_offset)

    def block(self, nodes):
        return self.reserve(self.all_blocks, lambda: self.statements(nodes))

    def statements(self, nodes):
        actions = ((node, self.action(node)) for node in nodes)
        return [Statement(self.span(node), action) for node, action in actions if action is not None]

    def action(self, node):
        """Returns None for a statement that does nothing."""
        match node:
            case _ if node in self.renamings:
                return Action.unsupported("a file that has a main block and sets its own `__name__`")
            case ast.Pass() | ast.Expr(ast.Constant()):
                return None
            case ast.Assign(targets, value) if all(is_target(each, may_have_items=True) for each in targets):
                return Action.assign([self.target(each) for each in targets], self.expression(value))
            case ast.AnnAssign(ast.Name(name), annotation, value) if value and not has_effects(annotation):
                return Action.assign([Target.variable(name)], self.expression(value))
            case ast.AugAssign(left, ast.Div(), right) if is_target(left, may_have_items=True):
                ratio = Form.ratio(self.expression(left), self.expression(right))
                return Action.assign([self.target(left)], self.add(self.span(node), ratio))
            case ast.AugAssign(left, sign, right) if type(sign) in ARITHMETIC and is_target(left, may_have_items=True):
                operands = self.expression(left), ARITHMETIC[type(sign)], self.expression(right)
                return Action.update(self.target(left), *operands)
            case ast.Expr(ast.Call(ast.Attribute(table, "append"), [item], [])):
                return Action.append(self.expression(table), self.expression(item))
            case ast.Expr(ast.Call(ast.Attribute(table, "extend"), [items], [])):
                return Action.extend(self.expression(table), self.expression(items))
            case ast.If(test, yes, no):
                return Action.branch(self.expression(test), self.block(yes), self.block(no))
            case ast.Assert(test, message):
                return Action.insist(self.expression(test), self.or_none(message, node))
            case ast.Return(value):
                return Action.give(self.or_none(value, node))
            case ast.FunctionDef(name) if (name, node.lineno) in self.locals:
                return self.definition(node)
            case ast.Import(names) | ast.ImportFrom(_, names) if names[0].name != "*":
                return Action.imports(bound_names(node))
            case ast.Expr(ast.Call(ast.Name()) as call):
                return Action.assign([], self.expression(call))
            case ast.For(names, source, body, otherwise) if is_target(names):
                blocks = self.block(body), self.block(otherwise)
                return Action.repeat(Loop(self.target(names), self.expression(source), *blocks))
            case ast.Break():
                return Action.leave_loop
            case ast.Continue():
                return Action.leave_round
            case ast.While():
                return Action.unsupported("a `while` loop")
        return Action.unsupported("this kind of statement")

    def target(self, node):
        match node:
            case ast.Name(name):
                return Target.variable(name)
            case ast.Subscript():
                return Target.item(self.expression(node))
        return Target.unpack([self.target(item) for item in node.elts])

    def definition(self, node):
        signature = node.args
        parameters = signature.posonlyargs + signature.args
        if node.decorator_list:
            return Action.unsupported("a decorator")
        if signature.vararg or signature.kwarg or signature.kwonlyargs:
            return Action.unsupported("a function with * in its parameters")
        if any(map(has_effects, [node.returns, *(each.annotation for each in parameters)])):
            return Action.unsupported("an annotation that runs code")
        # These change what a function means, even from a line that's never reached.
        if contains(node, ast.Yield, ast.YieldFrom, ast.Global, ast.Nonlocal):
            return Action.unsupported("a function with yield, global or nonlocal")

        return Action.define(Function(
            node.name,
            [Parameter(self.span(each), each.arg, each in signature.args) for each in parameters],
            self.expressions(signature.defaults),
            self.locals[node.name, node.lineno],
            self.block(node.body),
        ))

    def expressions(self, nodes):
        return [self.expression(node) for node in nodes]

    def expression(self, node):
        return self.reserve(self.all_expressions, lambda: Expression(self.span(node), self.form(node)))

    def or_none(self, node, parent):
        """An expression that's left out stands for None."""
        return self.expression(node) if node else self.add(self.span(parent), Form.nothing)

    def add(self, span, form):
        self.all_expressions.append(Expression(span, form))
        return len(self.all_expressions) - 1

    def form(self, node):
        match node:
            case ast.Constant(None):
                return Form.nothing
            case ast.Constant(int(number)):
                return Form.number(int(number)) if number < 2**63 else Form.unsupported("a number past 64 bits")
            case ast.Constant(str(text)) if printable(text) == text:
                return Form.text(text)
            case ast.JoinedStr(parts) if not any(map(has_format, parts)):
                mend_places(node)
                fields = [part.value if isinstance(part, ast.FormattedValue) else part for part in parts]
                return Form.formatted(self.expressions(fields))
            case ast.Constant(float(fraction)):
                return Form.fraction(fraction)
            case ast.BinOp(left, ast.Div(), right):
                return Form.ratio(self.expression(left), self.expression(right))
            case ast.Name(name):
                return Form.variable(name)
            case ast.List(items) | ast.Tuple(items) if any(isinstance(item, ast.Starred) for item in items):
                return Form.gathered(COLLECTIONS[type(node)], [self.spread(item) for item in items])
            case ast.List(items) | ast.Tuple(items) | ast.Set(items):
                return Form.collection(COLLECTIONS[type(node)], self.expressions(items))
            case ast.Dict(keys, values) if all(keys):
                return Form.dictionary(list(zip(self.expressions(keys), self.expressions(values))))
            case ast.GeneratorExp(item):
                return self.generator(node, self.expression(item))
            case ast.ListComp(item) | ast.SetComp(item):
                items = self.add(self.span(node), self.generator(node, self.expression(item)))
                return Form.gathered(Collection.list if isinstance(node, ast.ListComp) else Collection.set, [items])
            case ast.DictComp(key, value):
                return Form.gathered_entries(self.add(self.span(node), self.generator(node, self.tuple(key, value))))
            case ast.UnaryOp(operator, operand):
                return Form.unary(UNARY[type(operator)], self.expression(operand))
            case ast.BinOp(left, operator, right) if type(operator) in ARITHMETIC:
                return Form.arithmetic(ARITHMETIC[type(operator)], self.expression(left), self.expression(right))
            case ast.Compare(first, operators, rest) if all(type(each) in COMPARISONS for each in operators):
                comparisons = [COMPARISONS[type(each)] for each in operators]
                return Form.comparison(self.expression(first), list(zip(comparisons, self.expressions(rest))))
            case ast.BoolOp(operator, operands):
                return self.logic(Logic.both if isinstance(operator, ast.And) else Logic.either, operands)
            case ast.IfExp(test, yes, no):
                return Form.conditional(*self.expressions([test, yes, no]))
            case ast.Subscript(table, ast.Slice(start, stop, step)):
                bounds = [self.or_none(bound, node) for bound in (start, stop, step)]
                return Form.slice(self.expression(table), *bounds)
            case ast.Subscript(table, index):
                return Form.subscript(self.expression(table), self.expression(index))
            case ast.Call(ast.Name(name), arguments, named):
                return Form.call(name, self.expressions(arguments), [self.named(each) for each in named])
            case ast.Call(ast.Attribute(text, name), arguments, []) if name in METHODS:
                return Form.method(self.expression(text), METHODS[name], self.expressions(arguments))
            case ast.Call():
                return Form.unsupported("a call to a method or a library")
        return Form.unsupported("this kind of expression")

    def tuple(self, *items):
        return self.add(self.span(items[0], items[-1]), Form.collection(Collection.tuple, self.expressions(items)))

    def spread(self, item):
        """Reads `[a, *b]` as `[*(a,), *b]`."""
        return self.expression(item.value) if isinstance(item, ast.Starred) else self.tuple(item)

    def generator(self, node, item):
        clauses = []
        for each in node.generators:
            if each.is_async or not is_target(each.target):
                return Form.unsupported("this kind of expression")
            clauses.append(Clause.over(self.target(each.target), self.expression(each.iter)))
            clauses += map(Clause.only_if, self.expressions(each.ifs))
        return Form.generator(item, clauses)

    def named(self, argument):
        if argument.arg is None:
            return "", self.add(self.span(argument), Form.unsupported("`**` in a call"))
        return argument.arg, self.expression(argument.value)

    def logic(self, operator, operands):
        """Reads `a and b and c` as `a and (b and c)`."""
        right = self.expression(operands[-1])
        for operand in reversed(operands[1:-1]):
            right = self.add(self.span(operand, operands[-1]), Form.logic(operator, self.expression(operand), right))
        return Form.logic(operator, self.expression(operands[0]), right)
