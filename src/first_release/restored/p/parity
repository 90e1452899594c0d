OLD!