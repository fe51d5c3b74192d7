<svg xmlns="http://www.w3.org/2000/svg" viewBox="0 0 64 64">
  <polygon fill="#7fa229" points="63,32 54,38 59,48 48,48 48,59 38,54 32,63 26,54 17,59 16,48 5,48 10,38 1,32 10,26 5,17 16,16 16,5 26,10 32,1 38,10 48,5 48,16 59,16 54,26"/>
  <path fill="#f7c531" d="M36 13q21 19 0 38q-14-19 0-38"/>
</svg>
