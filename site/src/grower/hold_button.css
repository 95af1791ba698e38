button {
  background: linear-gradient(#f2c94c 0 0) left / 0 100% no-repeat white;
  touch-action: none;
  -webkit-user-select: none;
  user-select: none;
}

.down { background-size: 100% 100%; transition: background-size 1.5s linear }
